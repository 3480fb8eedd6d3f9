expect dab(Cell { row: 9, column: 2 }, 1).size == 9
expect dab(Cell { row: 0, column: 40 }, 1).size == 4
expect box(Cell { row: 5, column: 2 }, Cell { row: 3, column: -1 }).size == 12

test "a line joins its ends without a gap" (from: Cell, to: Cell) {
  cells = line(from, to)
  expect cells.first() == from and cells.last() == to
  for i in 1..cells.size {
    (a, b) = (cells[i - 1], cells[i])
    expect max((a.row - b.row).abs(), (a.column - b.column).abs()) == 1
  }
}

test "a region doesn't leak through a diagonal line" {
  fence = line(Cell { row: 0, column: 37 }, Cell { row: 3, column: 40 })
  expect region(Cell { row: 0, column: 40 }, cell => not fence.has(cell)).size == 6
}

expect region(Cell { row: 9, column: 9 }, _ => true).size == 60 * 81
