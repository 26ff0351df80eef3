// The squares, tiles and maps that several tests use. The pars and the link are written out, so
// that a mistake in the program can't change them too.
import ../atlas
import ../design { Coaches, Design, Stand }
import ../grid { Cell, Side, all_cells }
import ../link
import ../railway { Railway }
import ../sketch { Siding }
import ../tile { Terrain }

// A separate program found these when the twelve maps were designed.
pub const known_pars: List<Int> = [2, 3, 3, 5, 4, 5, 5, 6, 6, 7, 8, 8]

pub const alder = Terrain.station(:alder, is_upright: false)
pub const straight = Terrain.track(:across)

// A square is named by its column's letter and its row's number, such as "c2".
pub fn cell(name: Str) -> Cell {
  (sketch.read_cells(name) else panic("{name} isn't a square"))[0]
}

// The design, with that terrain on each of the squares, such as "c1 e5".
pub fn drawn_on(take design: Design, names: Str, terrain: Terrain) -> Design {
  var drawn = design
  for name in names.words() { drawn.put(cell(name), terrain) }
  drawn
}

pub fn with_train(take design: Design, name: Str, facing: Side, coaches: Coaches) -> Design {
  var drawn = design
  drawn.stand = Stand { cell: cell(name), facing, coaches }
  drawn
}

pub fn little_map() -> Design {
  drawn_on(drawn_on(Design.first(), "e3", alder), "c1 e5", straight)
}

// "My map", and then the little map.
pub const little_link = "4d79206d6170-mmHmmmmmmmmmmmHHmmAmmmmmmmmmmmmmHmmmmmmmmmWWWWWWb3E1"

pub fn copy_of_map(number: Int) -> Design {
  chapter = atlas.chapters[number - 1]
  Design.copy_of(chapter.puzzle().start, chapter.title)
}

// The first draft, with rows 1, 2, 4 and 5 full of crossings, and Alder on that square.
pub fn crowded_map(station: Str) -> Design {
  var design = drawn_on(Design.first(), station, alder)
  for square in all_cells.filter(square => square.row is 0 | 1 | 3 | 4) {
    design.put(square, :track(:crossing))
  }

  design
}

pub fn address_of(design: Design) -> Text { "/?homemade={link.write(design)}" }

// Alder is three straights away.
pub fn halt() -> Railway {
  text = """
    < . ─ . ┐ . . .
    > . ─ . ─ . . .
    < ─ ─ . . . A .
    > . . . . . . .
    < ─ . . . . . .
    > . . . . . . .
    """
  sketch.read(text, Siding { tail: Cell(2, 0), entry: :west }) else panic("a bad sketch")
}
