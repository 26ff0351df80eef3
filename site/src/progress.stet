// The maps that the player has finished, and in how few pulls, which the browser keeps.
import json { Json }
import storage
import ./atlas
import ./game { Win, stars_for }

// The keys are the maps' numbers, from 1. Only a win without help makes a best.
data Progress { best: Map<Int, Int> = Map(), won_with_help: Set<Int> = Set() }
Progress is Json

// What's saved may have been edited by hand. A count below par can't be real, so it isn't a best.
fn Progress.real_best(self, number: Int, par: Int) -> Int? {
  claim every pulls: Int {
    (result == pulls) == (@best.get(number) == pulls and pulls >= par)
  }

  pulls = try @best.get(number)
  if pulls >= par { pulls } else { none }
}

fn Progress.record(edit self, number: Int, par: Int, win: Win) {
  // A win with help changes no best, and so no stars.
  claim if win.is_helped { identical(@best, old @best) }

  // Any other becomes the map's best, unless a real one is better. Other maps keep theirs.
  claim if not win.is_helped {
    @best.get(number) == min(win.pulls, old @real_best(number, par) else win.pulls)
  }

  claim every other: Int { other == number or @best.get(other) == old @best.get(other) }

  // A map is noted as won with help just when it is, and stays so.
  claim every map: Int {
    @won_with_help.has(map) == (old @won_with_help.has(map) or (map == number and win.is_helped))
  }

  if win.is_helped {
    @won_with_help.add(number)
  } else {
    @best[number] = min(win.pulls, @real_best(number, par) else win.pulls)
  }
}

live saved = storage.slot("borrowed-track.progress", Progress {})

pub fn best(number: Int) -> Int? { @saved.value.real_best(number, atlas.par(number)) }

// This is 0 for a map that has no best.
pub fn stars(number: Int) -> Int {
  pulls = best(number) else return 0
  stars_for(pulls, atlas.par(number))
}

pub fn is_finished(number: Int) -> Bool {
  best(number) is not none or @saved.value.won_with_help.has(number)
}

pub fn first_unfinished() -> Int? {
  for number in 1..=atlas.chapters.size {
    if not is_finished(number) { return number }
  }

  none
}

pub fn record(number: Int, win: Win) {
  @saved.change(it => it.record(number, atlas.par(number), win))
}
