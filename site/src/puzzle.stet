// A map that can be played, which comes with the evidence that it can be won.
import ./grid { Cell }
import ./railway { Railway }

// Every map has a recorded complete journey, and doesn't begin already won.
pub type Puzzle { pub readonly start: Railway, pub readonly journey: List<Cell> }
  claim wins(@start, @journey) and not @start.is_complete()

pub fn Puzzle.of(take start: Railway, take journey: List<Cell>) -> Puzzle? {
  claim (result is not none) == (wins(start, journey) and not start.is_complete())
  claim if result is some(puzzle) { puzzle.start == start and puzzle.journey == journey }

  if start.is_complete() or not collects_everyone(start, journey) { return none }
  Puzzle { start, journey }
}

// The number of pulls to aim for.
pub fn Puzzle.par(self) -> Int { @journey.size }

// Whether each pull is allowed in its turn, and nobody is left waiting after the last.
pub spec fn wins(start: Railway, pulls: [Cell]) -> Bool {
  if pulls.size == 0 { return start.waiting.size == 0 }
  start.after(pulls[0]) is some((next, _)) and wins(next, pulls[1..])
}

fn collects_everyone(start: Railway, pulls: [Cell]) -> Bool {
  claim result == wins(start, pulls)

  gap = pulls.first() else return start.is_complete()
  var railway = copy start
  _ = railway.pull(gap) catch _ { return false }
  collects_everyone(railway, pulls[1..])
}
