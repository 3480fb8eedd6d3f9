// The board is seen from above, with the nose at the top. Rows count back from its top edge.
// Column 0 straddles the center line, and the columns to its left are negative.

import json { Json }

pub const row_count = 60
pub const last_column = 40
pub const column_count = 2 * last_column + 1
pub const cell_count = row_count * column_count

// A station is a distance behind the board's top edge, in thousandths of a cell.
pub const stations_per_cell = 1000

pub type Row = Int where 0 <= it < row_count
pub type Column = Int where -last_column <= it <= last_column

pub data Cell is Json { row: Row, column: Column }

// Returns none for a place that's off the board.
pub fn cell_at(row: Int, column: Int) -> Cell? {
  Cell { row: try Row.of(row), column: try Column.of(column) }
}

pub fn nearest_cell(row: Int, column: Int) -> Cell {
  Cell { row: row.clamp(0, row_count - 1), column: column.clamp(-last_column, last_column) }
}

// A cell on the center line is its own mirror image.
pub fn Cell.mirrored(self) -> Cell { Cell { row: @row, column: -@column } }

// How many moves a king would need.
pub fn Cell.steps_to(self, other: Cell) -> Int {
  max((@row - other.row).abs(), (@column - other.column).abs())
}

// The station of the middle of a row.
pub fn station_of(row: Row) -> Int { row * stations_per_cell + stations_per_cell / 2 }

// Each cell has its own number below `cell_count`.
pub fn Cell.index(self) -> Int { @row * column_count + @column + last_column }

// Both sides of the board, a row at a time from the nose.
pub fn all_cells() -> List<Cell> {
  claim result.size == cell_count
  claim every cell: Cell { result[cell.index()] == cell }

  List.filled_by(cell_count, i => Cell {
    row: i / column_count,
    column: i % column_count - last_column,
  })
}
