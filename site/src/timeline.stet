// A game, and the way that Undo goes back from it.
import ./game { Game }
import ./grid { Cell }
import ./puzzle { Puzzle }
import ./railway { Move }

// A step is a pull, or a Start over that drops some. `earlier` has the game as it was before each
// step, oldest first.
pub type Timeline { pub readonly game: Game, earlier: List<Game> }
  // Undo never brings a journey from one map onto another.
  claim every before in @earlier { before.puzzle == @game.puzzle }
  claim every method { @game.puzzle == old @game.puzzle }
  // The steps lead, one at a time, from a game with no pulls to this one.
  claim (@earlier.first() else @game).journey.size == 0
  claim every i in 1..@earlier.size { is_step(@earlier[i - 1], @earlier[i]) }
  claim if @earlier.last() is some(before) { is_step(before, @game) }
  // Only a fresh start swaps a helped journey for one that isn't.
  claim every method except [start_over] { @game.is_helped or not old @game.is_helped }

spec fn is_step(before: Game, after: Game) -> Bool {
  gap = after.journey.last() else return before.journey.size > 0
  after.journey == before.journey + [gap] and (after.is_helped or not before.is_helped)
}

pub fn Timeline.new(take puzzle: Puzzle) -> Timeline {
  claim result.game == Game(puzzle) and not result.can_undo()

  Timeline { game: Game(puzzle), earlier: [] }
}

pub fn Timeline.can_undo(self) -> Bool { not @earlier.is_empty() }

pub fn Timeline.pull(edit self, gap: Cell) -> Move {
  claim fails == (old @game.railway.refusal(gap) is not none)
  claim if fails { identical(self, old self) } else { @earlier == old @earlier + [old @game] }
  claim if succeeds { @game.journey == old @game.journey + [gap] }
  claim @game.is_helped == old @game.is_helped

  before = copy @game
  move = @game.pull(gap)
  @earlier.push(before)
  move
}

pub fn Timeline.accept_help(edit self) {
  claim @game.is_helped and @game.journey == old @game.journey and @earlier == old @earlier

  @game.accept_help()
}

pub fn Timeline.start_over(edit self) {
  claim @game == Game(old @game.puzzle)

  // After a win there's nothing to undo. Otherwise no step is lost, and dropping pulls adds one.
  claim if old @game.railway.waiting.size == 0 {
    not @can_undo()
  } else if old @game.journey.size == 0 {
    @earlier == old @earlier
  } else {
    @earlier == old @earlier + [old @game]
  }

  dropped = replace(edit @game, Game(@game.puzzle))
  if dropped.railway.is_complete() {
    @earlier.clear()
  } else if dropped.pulls() > 0 {
    @earlier.push(dropped)
  }
}

// The step is taken back, but any help that came after it isn't.
pub fn Timeline.undo(edit self) {
  // The latest step is the one that's taken back, and the rest are left for later.
  claim if old @earlier.last() is some(latest) {
    old @earlier == @earlier + [latest]
      and @game.journey == latest.journey
      and @game.railway == latest.railway
      and @game.is_helped == (latest.is_helped or old @game.is_helped)
  } else {
    identical(self, old self)
  }

  // While there are pulls, that's the last of them, and whether the game is helped doesn't change.
  claim if old @game.journey.last() is some(gap) {
    old @game.journey == @game.journey + [gap] and @game.is_helped == old @game.is_helped
  }

  var before = @earlier.pop() else return
  if @game.is_helped { before.accept_help() }
  @game = before
}

// A slip costs nothing: the map, the train, the passengers, the pulls, the help and all that could
// be undone are just as they were.
pub proof fn undo_takes_back_start_over(timeline: Timeline) {
  require timeline.game.journey.size > 0 and timeline.game.railway.waiting.size > 0
  claim after_a_slip(timeline) == timeline
}

// Only the proof above uses this. It isn't a spec function, since those can't call the methods.
fn after_a_slip(take timeline: Timeline) -> Timeline {
  timeline.start_over()
  timeline.undo()
  timeline
}
