// The draft that's on the workbench, and what a maker can do to it.
import storage
import extra/undo { History }
import widgets/dialog
import ./design { Coaches, Design, Name, Stand, name_length }
import ./grid { Cell, Row, Side }
import ./navigation
import ./outing { Outing }
import ./play
import ./tile { Terrain }
import ./words

live saved = storage.slot("borrowed-track.draft", Design.first(), on.outside_change: catch_up())

pub var draft = @saved.value

// Every change can be taken back, however many there have been.
var history = History<Design>.new(max_steps: Size.largest())

// Whether the latest step is a change of name that's still being typed.
var is_typing = false

// What choosing a square puts on it.
pub type Tool = tile(Terrain) | engine(facing: Side)

pub var tool = Tool.tile(:track(:across))

// The line under the buttons, which a small phone may have below its edge.
pub var news: Text = words.workshop_opening
pub const news_id: HtmlName = "workshop-news"

pub live can_undo = @history.can_undo()

pub action edit_a_copy() {
  skip if running

  name = Name.of(play.outing.title) else panic("every map's title fits")
  design = Design.copy_of(play.outing.puzzle.start, name)
  catch_up()
  if @draft.is_lost_to(design) {
    is_agreed = await dialog.confirm(
      words.replace_question,
      accept: "Replace it",
      decline: "Keep it",
      is_destructive: true,
    )
    if not is_agreed { return }
  }

  change(it => it = design)
  navigation.go_to_workshop()
}

pub fn play_it() {
  outing = Outing(:homemade(@draft.named())) catch flaw {
    @news = words.explain_flaw(flaw)
    Window.scroll_into_view(news_id)
    return
  }

  @news = words.workshop_opening
  navigation.set_out(outing)
}

pub fn pick_up(chosen: Tool) { @tool = chosen }

pub fn use_tool(cell: Cell) {
  match copy @tool {
    :tile(terrain) => change(it => it.put(cell, terrain))
    :engine(facing) => change(it => it.stand = Stand { ..it.stand, cell, facing })
  }
}

pub fn turn(row: Row) { change(it => it.turn(row)) }

pub fn couple(coaches: Coaches) { change(it => it.stand.coaches = coaches) }

// All that's typed in one visit to the field is one step for Undo.
pub fn rename(typed: Str) {
  name: Name = typed.first_chars(name_length)
  catch_up()
  if name == @draft.name { return }
  if not @is_typing { @history.record(@draft) }
  @draft.name = name
  save(words.workshop_opening)
  @is_typing = true
}

pub fn finish_typing() { @is_typing = false }

pub fn undo() {
  if not @can_undo { return }
  catch_up()
  @history.undo(edit @draft)
  save(words.change_undone)
}

fn change(make: pure fn(edit Design)) {
  catch_up()
  @history.change(edit @draft, make)
  save(words.workshop_opening)
}

fn save(report: Str) {
  @saved.set(@draft)
  @news = report
  finish_typing()
}

// Another tab's change is a step of its own, so that Undo never wipes it out along with an older
// one.
fn catch_up() {
  @saved.read_again()
  latest = @saved.value
  if latest == @draft { return }
  @history.record(replace(edit @draft, latest))
  @news = words.workshop_opening
  finish_typing()
}
