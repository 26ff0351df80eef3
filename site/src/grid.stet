// The squares of the map, and how they lie beside each other.
import json { Json }

pub const row_count = 6
pub const column_count = 7
pub const cell_count = row_count * column_count

pub type Side = north | east | south | west

pub table Side.opposite(self) -> Side {
  :north => :south
  :east  => :west
  :south => :north
  :west  => :east
}

pub type Row = Int where 0 <= it < row_count
pub type Column = Int where 0 <= it < column_count

// Row 0 is the northernmost, and column 0 the westernmost.
pub data Cell { row: Row, column: Column }
pub Cell is Json

pub fn Cell.new(row: Row, column: Column) -> Cell { Cell { row, column } }

// Every cell, in reading order.
pub const all_cells: List<Cell> =
  List.filled_by(cell_count, index => Cell(index / column_count, index % column_count))

// The cell's position in reading order.
pub fn Cell.index(self) -> Int { @row * column_count + @column }

// Returns none at the edge of the map.
pub fn Cell.beside(self, side: Side) -> Cell? {
  spec row = @row + (if side == :south { 1 } else if side == :north { -1 } else { 0 })
  spec column = @column + (if side == :east { 1 } else if side == :west { -1 } else { 0 })
  claim (result is not none) == (0 <= row < row_count and 0 <= column < column_count)
  claim if result is some(next) { next.row == row and next.column == column }

  match side {
    :north => Cell(try Row.of(@row - 1), @column)
    :east => Cell(@row, try Column.of(@column + 1))
    :south => Cell(try Row.of(@row + 1), @column)
    :west => Cell(@row, try Column.of(@column - 1))
  }
}

// Neighbors share an edge, so the map never wraps around, and the way back is by the opposite side.
pub proof fn neighbors_touch(cell: Cell, side: Side) {
  claim if cell.beside(side) is some(next) {
    (next.row - cell.row).abs() + (next.column - cell.column).abs() == 1
      and next.beside(side.opposite()) == cell
  }
}

// No two cells share a position in reading order, and `all_cells` leaves none out.
pub proof fn each_cell_is_listed(cell: Cell) {
  claim all_cells.size == cell_count and all_cells[cell.index()] == cell

  prove every index in 0..cell_count { all_cells[index].index() == index }
}

expect Cell(2, 3).beside(:north) == Cell(1, 3)
expect Cell(2, 3).beside(:east) == Cell(2, 4)
expect Cell(2, 6).beside(:east) is none
expect all_cells[Cell(4, 5).index()] == Cell(4, 5)
