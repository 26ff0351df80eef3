// The tiles of a map, and the one way in which they move.
import ./grid { Cell, Row, all_cells, cell_count, column_count, row_count }
import ./tile { Tile }

// The way that a row's tiles travel when it slides shut.
pub type Drift = west | east

pub type Landscape { pub readonly tiles: List<Tile>, pub readonly drifts: List<Drift> }
  claim @tiles.size == cell_count and @drifts.size == row_count

// The tiles are in reading order, and there's a drift for each row.
pub fn Landscape.of(take tiles: List<Tile>, take drifts: List<Drift>) -> Landscape? {
  if tiles.size != cell_count or drifts.size != row_count { return none }
  Landscape { tiles, drifts }
}

pub fn Landscape.at(self, cell: Cell) -> read Tile { @tiles[cell.index()] }

pub fn Landscape.find(self, id: Int) -> Cell? {
  all_cells[try @tiles.find_where(tile => tile.id == id)]
}

// A row's tiles, from west to east.
pub spec fn Landscape.row(self, row: Row) -> [Tile] {
  @tiles[row * column_count..(row + 1) * column_count]
}

// What the brief means by sliding shut: the tile at `gap` is gone, the rest keep their order, and
// `filler` is at the end that they slid away from. Claims use this to check the code below, so it
// calls none of that code.
pub spec fn Landscape.slid_shut(self, gap: Cell, filler: Tile) -> [Tile] {
  rest = @row(gap.row)[..gap.column] + @row(gap.row)[gap.column + 1..]
  if @drifts[gap.row] == :west { rest + [filler] } else { [filler] + rest }
}

// The tile that's on `site` once the row of `gap` has slid shut. If `site` is that row's far end,
// nothing is in the way but the pulled tile itself.
pub spec fn Landscape.in_the_way(self, gap: Cell, site: Cell) -> Tile {
  tiles = if site.row == gap.row { @slid_shut(gap, @at(gap)) } else { @row(site.row) }
  tiles[site.column]
}

// The end of a row that's left empty when the row slides.
pub fn Landscape.far_end(self, row: Row) -> Cell {
  Cell(row, if @drifts[row] == :west { column_count - 1 } else { 0 })
}

// Where the tile that will be at `cell` is now, if the row of `gap` slides shut. The pulled tile
// counts as waiting at the far end.
pub fn Landscape.before_slide(self, cell: Cell, gap: Cell) -> Cell {
  if cell.row != gap.row { return cell }
  if cell == @far_end(gap.row) { return gap }
  match @drifts[gap.row] {
    :west if cell.column >= gap.column => Cell(cell.row, cell.column + 1)
    :east if cell.column <= gap.column => Cell(cell.row, cell.column - 1)
    else => cell
  }
}

// The cells whose tiles move a step when the row of `gap` slides shut.
pub fn Landscape.sliding(self, gap: Cell) -> List<Cell> {
  all_cells.filter(cell => cell != gap and @before_slide(cell, gap) != cell)
}

// The tile that has to make room at `site`. The row slides first, so it may not be there yet.
pub fn Landscape.displaced(self, gap: Cell, site: Cell) -> read Tile {
  claim result == @in_the_way(gap, site)

  @at(@before_slide(site, gap))
}

// Pulls out the tile at `gap`, slides its row shut and lays the tile at `site`. What was there
// fills the far end of the row.
pub fn Landscape.borrow(edit self, gap: Cell, site: Cell) {
  spec far_end = old @far_end(gap.row)
  claim is_permutation(@tiles, old @tiles) and @drifts == old @drifts
  claim @at(site) == old @at(gap)
  claim @at(far_end) == old @displaced(gap, site)
  claim every cell: Cell {
    cell == site or cell == far_end or @at(cell) == old @at(@before_slide(cell, gap))
  }

  end = @far_end(gap.row).index()
  carry(edit @tiles, gap.index(), end)
  @tiles.swap(end, site.index())
}

// Moves one tile along the list, and each tile that it passes a step the other way.
fn carry(edit tiles: List<Tile>, from: Int, to: Int) {
  tile = tiles.remove(from)
  tiles.insert(to, tile)
}
