// Each tile's id is the position that it starts in. Even rows drift west, and odd rows east.
fn numbered() -> Landscape {
  tiles = List.filled_by(cell_count, id => Tile { id, terrain: :ground(:meadow) })
  Landscape.of(tiles, [:west, :east, :west, :east, :west, :east]) else panic("it's the right size")
}

fn ids_in(land: Landscape, row: Int) -> List<Int> {
  land.tiles[row * column_count..(row + 1) * column_count].map(tile => tile.id)
}

test "a row that drifts west is filled at its east end" {
  var land = numbered()
  land.borrow(Cell(0, 2), Cell(2, 1))
  expect ids_in(land, 0) == [0, 1, 3, 4, 5, 6, 15]
  expect ids_in(land, 2) == [14, 2, 16, 17, 18, 19, 20]
}

test "a row that drifts east is filled at its west end" {
  var land = numbered()
  land.borrow(Cell(1, 2), Cell(2, 1))
  expect ids_in(land, 1) == [15, 7, 8, 10, 11, 12, 13]
}

test "nothing slides when the pulled tile is at the far end" {
  var land = numbered()
  land.borrow(Cell(0, 6), Cell(2, 1))
  expect ids_in(land, 0) == [0, 1, 2, 3, 4, 5, 15]
}

test "a tile that's laid in its own row displaces whatever slid there" {
  var land = numbered()
  land.borrow(Cell(0, 1), Cell(0, 3))
  expect ids_in(land, 0) == [0, 2, 3, 1, 5, 6, 4]
}

test "a tile that's laid at the far end of its own row drops into the gap" {
  var land = numbered()
  land.borrow(Cell(0, 1), Cell(0, 6))
  expect ids_in(land, 0) == [0, 2, 3, 4, 5, 6, 1]
}

test "a map of the wrong size is refused" {
  expect Landscape.of([], numbered().drifts) is none
  expect Landscape.of(numbered().tiles, [:west]) is none
}
