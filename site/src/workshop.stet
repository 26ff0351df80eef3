// The draft that's on the workbench, and what a maker can do to it.
import router
import storage
import extra/undo { History }
import ./design { Design }
import ./grid { Cell }
import ./tile { Terrain }

const opening_news = "Choose a tile, and then the squares to put it on."

live saved = storage.slot("borrowed-track.draft", Design.first(), on.outside_change: catch_up())

pub var draft = @saved.value

// Every change can be taken back, however many there have been.
var history = History<Design>.new(max_steps: Size.largest())

// What choosing a square puts on it.
pub type Tool = tile(Terrain)

pub var tool = Tool.tile(:track(:across))

// The line under the buttons.
pub var news: Text = opening_news

pub live can_undo = @history.can_undo()

pub fn open() { router.push("?workshop") }

pub fn pick_up(chosen: Tool) { @tool = chosen }

pub fn use_tool(cell: Cell) {
  match copy @tool {
    :tile(terrain) => change(it => it.put(cell, terrain))
  }
}

pub fn undo() {
  if not @can_undo { return }
  catch_up()
  @history.undo(edit @draft)
  @saved.set(@draft)
  @news = "That change is taken back."
}

fn change(make: pure fn(edit Design)) {
  catch_up()
  @history.change(edit @draft, make)
  @saved.set(@draft)
  @news = opening_news
}

// Another tab's change is a step of its own, so that Undo never wipes it out along with an older
// one.
fn catch_up() {
  @saved.read_again()
  latest = @saved.value
  if latest == @draft { return }
  @history.record(replace(edit @draft, latest))
  @news = opening_news
}
