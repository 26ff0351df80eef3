// The game that's on the table, and what a player can do to it.
import extra/undo { History }
import ./atlas
import ./game { Game }
import ./grid { Cell }
import ./scene { at_rest }
import ./words

const opening_news = "Choose a glowing tile to lay it before the engine."

pub var game = Game(atlas.chapters[0].puzzle)
var history = History<Game>.new()

// The line under the map.
pub var news: Text = opening_news

pub live shown = at_rest(@game.railway)
pub live can_undo = @history.can_undo()

pub fn pull(gap: Cell) {
  before = copy @game
  move = @game.pull(gap) catch refusal {
    @news = words.explain(refusal, before.railway, gap)
    return
  }

  @news = words.report(move, before.railway, @game)
  @history.record(before)
}

pub fn undo() {
  if @history.undo(edit @game) { @news = "That pull is taken back." }
}

pub fn start_over() {
  @game = Game(@game.puzzle)
  @history.clear()
  @news = opening_news
}
