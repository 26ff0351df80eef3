// The draft that's on the workbench, and what a maker can do to it.
import storage
import widgets/dialog
import ./design { Coaches, Design, Name, name_length }
import ./drafting { Drafting, Revision }
import ./grid { Cell, Row, Side }
import ./navigation
import ./outing { Outing }
import ./play
import ./tile { Terrain }
import ./words

live saved = storage.slot("borrowed-track.draft", Design.first(), on.outside_change: catch_up())

var drafting = Drafting(@saved.value)
pub live draft = @drafting.draft

// What choosing a square puts on it.
pub type Tool = tile(Terrain) | engine(facing: Side)

pub var tool = Tool.tile(:track(:across))

// The line under the buttons, which a small phone may have below its edge.
pub var news: Text = words.workshop_opening
pub const news_id: HtmlName = "workshop-news"

pub live can_undo = @drafting.can_undo()

pub action edit_a_copy() {
  skip if running

  name = Name.of(play.outing.title) else panic("every map's title fits")
  design = Design.copy_of(play.outing.puzzle.start, name)
  catch_up()  // The work that would be lost may be another tab's.
  if @draft.is_lost_to(design) {
    is_agreed = await dialog.confirm(
      words.replace_question,
      accept: "Replace it",
      decline: "Keep it",
      is_destructive: true,
    )
    if not is_agreed { return }
  }

  revise(:replace(design))
  navigation.go_to_workshop()
}

pub fn play_it() {
  outing = Outing(:homemade(@draft.named())) catch flaw {
    @news = words.explain_flaw(flaw)
    Window.scroll_into_view(news_id)
    return
  }

  @news = words.workshop_opening
  navigation.set_out(outing)
}

pub fn pick_up(chosen: Tool) { @tool = chosen }

pub fn use_tool(cell: Cell) {
  match copy @tool {
    :tile(terrain) => revise(:put(cell, terrain))
    :engine(facing) => revise(:stand(cell, facing))
  }
}

pub fn turn(row: Row) { revise(:turn(row)) }

pub fn couple(coaches: Coaches) { revise(:couple(coaches)) }

pub fn rename(typed: Str) { revise(:rename(typed.first_chars(name_length))) }

pub fn leave_name() { @drafting.end_visit() }

// The name's field gets no blur when the workshop is removed, or when the whole page is left.
task leave_name_without_blur {
  restart on navigation.is_in_workshop

  loop {
    leave_name()
    await Window.wait_for(["pagehide"])
  }
}

pub fn undo() {
  if @can_undo { revise(:undo) }
}

// All that the maker does to the draft goes through here. The whole draft is saved, so it catches
// up first, or it could write over a change from another tab that this one hasn't heard of yet.
fn revise(revision: Revision) {
  catch_up()
  if not @drafting.revise(revision) { return }
  @saved.set(@draft)
  @news = if revision is :undo { words.change_undone } else { words.workshop_opening }
}

// Another tab's change is a step of its own, so that Undo never wipes it out along with an older
// one.
fn catch_up() {
  @saved.read_again()
  if @saved.value == @draft { return }
  _ = @drafting.revise(:replace(@saved.value))
  @news = words.workshop_opening
}
