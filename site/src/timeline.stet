// A game, and the way that Undo goes back from it.
import ./game { Game }
import ./grid { Cell }
import ./puzzle { Puzzle }
import ./railway { Move }

// A step is a pull, or a Start over that drops some. `earlier` has the game as it was before each
// step, oldest first.
pub type Timeline { pub readonly game: Game, earlier: List<Game> }

pub fn Timeline.new(take puzzle: Puzzle) -> Timeline {
  Timeline { game: Game(puzzle), earlier: [] }
}

pub fn Timeline.can_undo(self) -> Bool { not @earlier.is_empty() }

pub fn Timeline.pull(edit self, gap: Cell) -> Move {
  before = copy @game
  move = @game.pull(gap)
  @earlier.push(before)
  move
}

pub fn Timeline.accept_help(edit self) { @game.accept_help() }

pub fn Timeline.start_over(edit self) {
  dropped = replace(edit @game, Game(@game.puzzle))
  if dropped.railway.is_complete() {
    @earlier.clear()
  } else if dropped.pulls() > 0 {
    @earlier.push(dropped)
  }
}

// The step is taken back, but any help that came after it isn't.
pub fn Timeline.undo(edit self) {
  claim @game.is_helped or not old @game.is_helped
  claim if old @game.journey.size > 0 { @game.is_helped == old @game.is_helped }

  var before = @earlier.pop() else return
  if @game.is_helped { before.accept_help() }
  @game = before
}
