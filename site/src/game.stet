// One attempt at a puzzle.
import ./grid { Cell, all_cells }
import ./puzzle { Puzzle }
import ./railway { Move, Railway }

pub type Game {
  pub readonly puzzle: Puzzle,
  pub readonly railway: Railway,
  pub readonly journey: List<Cell>,  // The pulls that have been made so far.
  pub readonly is_helped: Bool,      // Whether a hint, or the replay, has had a part in it.
}
  // However it's played, the map holds exactly the tiles that it began with.
  claim is_permutation(@railway.land.tiles, @puzzle.start.land.tiles)
  // Its rows slide the way that they always did.
  claim @railway.land.drifts == @puzzle.start.land.drifts
  // Making its pulls again from the start gives this very railway, with help or without.
  claim reached(@puzzle.start, @journey) is some(railway) and identical(railway, @railway)
  // Nothing that's done to a game takes its help away.
  claim every method { @is_helped or not old @is_helped }

// Where these pulls lead, or none if one of them is refused.
spec fn reached(start: Railway, pulls: [Cell]) -> Railway? {
  gap = pulls.last() else return start
  before = try reached(start, pulls[..pulls.size - 1])
  (try before.after(gap)).0
}

pub fn Game.new(take puzzle: Puzzle) -> Game {
  claim result.puzzle == puzzle and result.railway == puzzle.start and result.journey.size == 0
  claim not result.is_helped

  Game { railway: puzzle.start, puzzle, journey: [], is_helped: false }
}

pub fn Game.pulls(self) -> Int { @journey.size }

pub fn Game.pull(edit self, gap: Cell) -> Move {
  claim if fails { identical(self, old self) } else { @journey == old @journey + [gap] }
  claim @puzzle == old @puzzle and @is_helped == old @is_helped

  // It's refused just when `Railway.pull` would be, and otherwise does and returns just the same.
  claim fails == (old @railway.refusal(gap) is not none)
  claim if succeeds { old @railway.after(gap) == (@railway, result) }

  move = @railway.pull(gap)
  @journey.push(gap)
  move
}

pub fn Game.accept_help(edit self) {
  claim identical(self, Game { ..old self, is_helped: true })

  @is_helped = true
}

// Whether it's just as a new game would be.
pub fn Game.is_fresh(self) -> Bool { @journey.is_empty() and not @is_helped }

pub fn Game.is_stuck(self) -> Bool {
  claim result
    == (@railway.waiting.size > 0 and every cell: Cell { @railway.refusal(cell) is not none })

  not @railway.is_complete() and all_cells.all(cell => @railway.refusal(cell) is not none)
}

// Only this module can make one of these, so a score that's taken from one is of a real win.
pub check Win { pub pulls: Int, pub is_helped: Bool }

pub fn Game.win(self) -> Win? {
  claim (result is not none) == (@railway.waiting.size == 0)
  claim if result is some(win) { win.pulls == @journey.size and win.is_helped == @is_helped }

  if @railway.is_complete() { Win { pulls: @pulls(), is_helped: @is_helped } } else { none }
}

// A finished journey gets three stars at par, two for one or two pulls more, and otherwise one.
pub fn stars_for(pulls: Int, par: Int) -> Int {
  claim 1 <= result <= 3 and (result == 3) == (pulls <= par) and (result == 1) == (pulls > par + 2)

  if pulls <= par { 3 } else if pulls <= par + 2 { 2 } else { 1 }
}

expect [4, 5, 6, 7, 8].map(pulls => stars_for(pulls, 5)) == [3, 3, 2, 2, 1]
