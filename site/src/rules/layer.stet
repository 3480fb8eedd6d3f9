import ./grid { Cell, last_column, row_count }
import ./materials { Sheet }

// One row of the right half, from the center line out to the tip.
pub type HalfRow = List<Sheet?> where it.size == last_column + 1

// How many copies of a part are glued into a stack.
pub type Plies = Int where 1 <= it <= 6

// What has been painted of one part. Only the right half is kept, so the halves can't differ.
pub type Layer { pub readonly rows: List<HalfRow>, pub plies: Plies = 1 }
  where rows.size == row_count

pub fn Layer.new() -> Layer {
  unpainted: Sheet? = none
  row: HalfRow = List.filled(last_column + 1, unpainted)
  Layer { rows: List.filled(row_count, row) }
}

pub fn Layer.at(self, cell: Cell) -> Sheet? { @rows[cell.row][cell.column.abs()] }

pub fn Layer.has(self, cell: Cell) -> Bool { @at(cell) is not none }

pub fn Layer.cells(self) -> List<Cell> { grid.all_cells().filter(cell => @has(cell)) }

// The cells of each sheet that's used, with the commonest sheet first.
pub fn Layer.by_sheet(self) -> List<(Sheet, List<Cell>)> {
  painted = @cells()
  Sheet.all
    .map(sheet => (sheet, painted.filter(cell => @at(cell) == sheet)))
    .filter(((_, cells)) => not cells.is_empty())
    .sorted_by(((_, cells)) => -cells.size)
}

// Paints a cell and its mirror image, or erases them if `sheet` is none.
pub fn Layer.paint(edit self, cell: Cell, sheet: Sheet?) {
  claim @at(cell) == sheet and @at(cell.mirrored()) == sheet
  claim every other: Cell {
    other == cell or other == cell.mirrored() or @at(other) == (old self).at(other)
  }

  @rows[cell.row][cell.column.abs()] = sheet
}

pub fn Layer.paint_all(edit self, cells: [Cell], sheet: Sheet?) {
  for cell in cells { @paint(cell, sheet) }
}
