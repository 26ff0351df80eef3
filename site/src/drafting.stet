// The workshop's draft, and the way that Undo goes back from it.
import extra/undo { History }
import ./design { Coaches, Design, Name, Stand }
import ./grid { Cell, Row, Side }
import ./tile { Terrain }

pub type Revision =
  | put(Cell, Terrain)
  | stand(Cell, facing: Side)
  | turn(Row)
  | couple(Coaches)
  | rename(Name)
  | replace(Design)
  | undo

// Each change is a step for Undo, except that all that's typed in one visit to the name's field is
// one step. A visit begins with its first letter, and ends at `end_visit` or any other revision.
pub type Drafting { pub readonly draft: Design, history: History<Design>, is_visiting_name: Bool }

// Every change can be taken back, however many there have been.
pub fn Drafting.new(take draft: Design) -> Drafting {
  Drafting {
    draft,
    history: History<Design>.new(max_steps: Size.largest()),
    is_visiting_name: false,
  }
}

pub fn Drafting.can_undo(self) -> Bool { @history.can_undo() }

// Returns false, and does nothing, for typing that leaves the name as it was.
pub fn Drafting.revise(edit self, revision: Revision) -> Bool {
  match revision {
    :put(cell, terrain) => @step(it => it.put(cell, terrain))
    :stand(cell, facing) => @step(it => it.stand = Stand { ..it.stand, cell, facing })
    :turn(row) => @step(it => it.turn(row))
    :couple(coaches) => @step(it => it.stand.coaches = coaches)
    :rename(name) if name == @draft.name => return false
    :rename(name) if @is_visiting_name => @draft.name = name
    :rename(name) => @step(it => it.name = name)
    :replace(design) => @step(it => it = design)
    :undo => @history.undo(edit @draft)
  }

  @is_visiting_name = revision is :rename(_)
  true
}

pub fn Drafting.end_visit(edit self) { @is_visiting_name = false }

fn Drafting.step(edit self, change: pure fn(edit Design)) { @history.change(edit @draft, change) }
