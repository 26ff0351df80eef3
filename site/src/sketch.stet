// Reads a map that's drawn in text, with a line for each row, such as "< . ─ ┐ T ~ . A".
// A line begins with the way that its row drifts. `terrain_of` gives the other marks.
import ./grid { Cell, Column, Row, Side, column_count }
import ./landscape { Drift, Landscape }
import ./railway { Railway }
import ./tile { Terrain, Tile }
import ./train { Car }

// Where a train's last coach stands, the side that it came in by, and how many cars there are.
pub data Siding { tail: Cell, entry: Side, cars: Int = 2 }

// Returns none if the sketch is the wrong size, has an unknown mark or repeats a station, or if the
// train is off the rails.
pub fn read(sketch: Str, siding: Siding) -> Railway? {
  var tiles = List<Tile>(), drifts = List<Drift>()
  for line in sketch.lines() {
    marks = line.words().list()
    if marks.size != 1 + column_count { return none }
    drifts.push(try drift_of(marks[0]))
    for mark in marks[1..] {
      tiles.push(Tile { id: tiles.size, terrain: try terrain_of(mark) })
    }
  }

  add_train(try Landscape.of(tiles, drifts), siding)
}

pub fn add_train(take land: Landscape, siding: Siding) -> Railway? {
  exit = try land.at(siding.tail).terrain.exit(siding.entry)
  var train: List<Car> = [Car { cell: siding.tail, entry: siding.entry, exit }]
  while train.size < siding.cars { train.push(try train[train.size - 1].next(land)) }
  Railway.of(land, train)
}

// Reads cells that are named as on a chessboard, but from the top, such as "a1 g6".
pub fn read_cells(text: Str) -> List<Cell>? {
  var cells = List<Cell>()
  for name in text.words() {
    [letter, digit] = name.bytes else return none
    cells.push(Cell(try Row.of(Int(digit) - '1'), try Column.of(Int(letter) - 'a')))
  }

  cells
}

expect read_cells("a1 c2 g6") == [Cell(0, 0), Cell(1, 2), Cell(5, 6)]
expect read_cells("h1") is none

table drift_of(mark: Str) -> Drift? {
  "<"  => :west
  ">"  => :east
  else => none
}

table terrain_of(mark: Str) -> Terrain? {
  "."  => :ground(:meadow)
  "T"  => :ground(:wood)
  "s"  => :ground(:pasture)
  "w"  => :ground(:wheat)
  "o"  => :lake
  "~"  => :river
  "="  => :bridge
  "─"  => :track(:across)
  "│"  => :track(:upright)
  "└"  => :track(:north_east)
  "┘"  => :track(:north_west)
  "┌"  => :track(:south_east)
  "┐"  => :track(:south_west)
  "┼"  => :track(:crossing)
  "A"  => :station(:alder, is_upright: false)
  "a"  => :station(:alder, is_upright: true)
  "B"  => :station(:bramble, is_upright: false)
  "b"  => :station(:bramble, is_upright: true)
  "C"  => :station(:clover, is_upright: false)
  "c"  => :station(:clover, is_upright: true)
  "D"  => :station(:damson, is_upright: false)
  "d"  => :station(:damson, is_upright: true)
  else => none
}
