// The cells that each painting tool covers, and those that are joined to each other.
import ./grid { Cell }

// A square of cells round `center`, cut off at the board's edges. A reach of 0 is one cell.
pub fn dab(center: Cell, reach: Int) -> List<Cell> {
  box(
    grid.nearest_cell(center.row - reach, center.column - reach),
    grid.nearest_cell(center.row + reach, center.column + reach),
  )
}

pub fn box(corner: Cell, opposite: Cell) -> List<Cell> {
  var cells = List<Cell>()
  for row in min(corner.row, opposite.row)..=max(corner.row, opposite.row) {
    for column in min(corner.column, opposite.column)..=max(corner.column, opposite.column) {
      cells.push(Cell { row, column })
    }
  }

  cells
}

// A line with no gaps, which includes both its ends.
pub fn line(from: Cell, to: Cell) -> List<Cell> {
  (down, across) = (to.row - from.row, to.column - from.column)
  steps = max(down.abs(), across.abs())
  if steps == 0 { return [from] }

  List.filled_by(steps + 1, step => Cell {
    row: from.row + (2 * down * step + steps).floor_div(2 * steps),
    column: from.column + (2 * across * step + steps).floor_div(2 * steps),
  })
}

// `start`, and the cells that can be reached from it through the sides of cells that belong.
pub fn region(start: Cell, belongs: fn(Cell) -> Bool) -> List<Cell> {
  var is_found = List.filled(grid.cell_count, false)
  spread(start, edit is_found, belongs)
}

// The regions that `starts` are in, once each.
pub fn regions(starts: [Cell], belongs: fn(Cell) -> Bool) -> List<List<Cell>> {
  var is_found = List.filled(grid.cell_count, false), found = List<List<Cell>>()
  for start in starts {
    if not is_found[start.index()] { found.push(spread(start, edit is_found, belongs)) }
  }

  found
}

const sides = [(-1, 0), (1, 0), (0, -1), (0, 1)]

fn spread(start: Cell, edit is_found: List<Bool>, belongs: fn(Cell) -> Bool) -> List<Cell> {
  var found = List<Cell>(), waiting: List<Cell> = [start]
  is_found[start.index()] = true
  while waiting.pop() is some(cell) {
    found.push(cell)
    for (down, across) in sides {
      next = grid.cell_at(cell.row + down, cell.column + across) else continue
      if is_found[next.index()] or not belongs(next) { continue }
      is_found[next.index()] = true
      waiting.push(next)
    }
  }

  found
}
