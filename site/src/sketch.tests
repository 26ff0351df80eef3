const marks = ". T s w o ~ = ─ │ └ ┘ ┌ ┐ ┼ A a B b C c D d"

// A map in the notation that `read` takes.
pub fn draw(land: Landscape) -> Text {
  var lines = List<Text>()
  for row, drift in land.drifts {
    var line: Text = if drift == :west { "<" } else { ">" }
    for column in 0..7 { line += " {mark_for(land.at(Cell(row, column)).terrain)}" }
    lines.push(line)
  }

  lines.join("\n")
}

// A cell's name in the notation that `read_cells` takes.
pub fn name_of(cell: Cell) -> Text { "{"abcdefg"[cell.column..cell.column + 1]}{cell.row + 1}" }

fn mark_for(terrain: Terrain) -> Text {
  marks.words().list().first_where(mark => terrain_of(mark) == terrain) else panic("it has no mark")
}

const every_mark = """
  < . T s w o ~ =
  > ─ ─ │ └ ┘ ┌ ┐
  < ┼ A . B . . C
  > D . . . . . .
  > . . . . . . .
  < . . . . . . .
  """

const siding = Siding { tail: Cell(1, 0), entry: :west }

test "each mark stands for a terrain of its own, and each tile is numbered in reading order" {
  upright = every_mark.replace("A . B . . C\n> D", "a . b . . c\n> d")
  text = each(every_mark, upright)
  railway = read(text, siding) else panic("a bad sketch")
  expect draw(railway.land) == text
  expect railway.land.tiles.map(tile => tile.id) == List.filled_by(42, index => index)
}

test "a sketch is refused if a line has no drift" {
  expect read(every_mark.replace("> D", ". D"), siding) is none
}

test "a sketch is refused if a long row makes up for a short one" {
  expect read(every_mark.replace(" C\n> D", "\n> C D"), siding) is none
}
