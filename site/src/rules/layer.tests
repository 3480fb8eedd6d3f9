test "paint on either side shows on both" {
  var layer = Layer()
  layer.paint(Cell { row: 7, column: each(3, -3) }, :thin_foam)
  expect layer.cells() == [Cell { row: 7, column: -3 }, Cell { row: 7, column: 3 }]
}

test "a cell on the center line has no twin" {
  var layer = Layer()
  layer.paint(Cell { row: 7, column: 0 }, :plywood)
  expect layer.cells() == [Cell { row: 7, column: 0 }]
}

test "erasing the mirror image erases the cell" (cell: Cell, sheet: Sheet) {
  var layer = Layer()
  layer.paint(cell, sheet)
  layer.paint(cell.mirrored(), none)
  expect layer == Layer()
}
