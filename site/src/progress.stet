// The fewest pulls in which the player has finished each map, which the browser keeps.
import json { Json }
import storage
import ./atlas
import ./game { Win, stars_for }

// The keys are the maps' numbers, from 1.
data Progress { best: Map<Int, Int> = Map() }
Progress is Json

live saved = storage.slot("borrowed-track.progress", Progress {})

pub fn best(number: Int) -> Int? { @saved.value.best.get(number) }

// This is 0 for a map that hasn't been finished.
pub fn stars(number: Int) -> Int {
  pulls = best(number) else return 0
  stars_for(pulls, atlas.chapters[number - 1].puzzle().par())
}

pub fn first_unfinished() -> Int? {
  for number in 1..=atlas.chapters.size {
    if best(number) is none { return number }
  }

  none
}

pub fn record(number: Int, win: Win) {
  pulls = win.pulls
  @saved.change(it => it.best[number] = min(pulls, it.best.get(number) else pulls))
}
