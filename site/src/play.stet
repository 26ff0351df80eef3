// The game that's on the table, and what a player can do to it.
import router
import extra/undo { History }
import ./game { Game }
import ./grid { Cell }
import ./motion { Motion }
import ./outing { Outing, Place, place_in }
import ./progress
import ./scene { at_rest }
import ./stage
import ./words

const opening_news = "Choose a glowing tile to lay it before the engine."

pub var outing = Outing(wanted_place())
pub var game = Game(@outing.puzzle)
var history = History<Game>.new()

// The line under the map.
pub var news: Text = opening_news

pub live shown = stage.frame else at_rest(@game.railway)
pub live is_moving = stage.frame is not none
pub live is_stuck = not @is_moving and @game.is_stuck()
pub live has_arrived = not @is_moving and @game.railway.is_complete()
pub live can_undo = @history.can_undo()

// An address that names no map leads to the first one that's still to be finished.
fn wanted_place() -> Place {
  place_in(router.query("map")) else :chapter(progress.first_unfinished() else 1)
}

task follow_address {
  restart on router.url

  place = wanted_place()
  router.replace(place.address())
  if place != @outing.place {
    @outing = Outing(place)
    start_over()
  }
}

// A click during a move is ignored, since the tile under the pointer isn't where it will end up.
pub action pull(gap: Cell) {
  skip if running

  before = copy @game
  move = @game.pull(gap) catch refusal {
    @news = words.explain(refusal, before.railway, gap)
    return
  }

  @history.record(before)
  @news = ""
  if @game.railway.is_complete() and @outing.place is :chapter(number) {
    progress.record(number, @game.pulls)
  }

  await stage.show(Motion { before: before.railway, move, after: @game.railway })
  @news = words.report(move, before.railway, @game)
}

pub fn undo() {
  if not @can_undo { return }
  interrupt()
  @history.undo(edit @game)
  @news = "That pull is taken back."
}

pub fn start_over() {
  interrupt()
  @game = Game(@outing.puzzle)
  @history.clear()
  @news = opening_news
}

fn interrupt() {
  pull.stop()
  stage.clear()
}
