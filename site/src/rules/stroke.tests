import ./sketches { at, plank }

fn draw(edit frame: Airframe, tool: Tool, path: [Cell], reach: Int = 0) {
  Stroke { paint: Paint { tool, part: :wing, sheet: :plywood, reach }, path }.apply(edit frame)
}

test "a brush follows the whole path, while a line and a box use only its ends" {
  counts = [Tool.brush, Tool.line, Tool.box].map(tool => {
    var frame = Airframe {}
    draw(edit frame, tool, [at(0, 1), at(0, 4), at(3, 4)])
    frame.wing.cells().size
  })

  expect counts == [14, 8, 32]
}

test "a fill stays inside an outline that only its mirror image closes" {
  var frame = Airframe {}
  draw(edit frame, :brush, [at(5, 0), at(5, 4), at(9, 4), at(9, 0)])
  draw(edit frame, :fill, [at(7, -2)])
  expect frame.wing.cells() == shapes.box(at(5, -4), at(9, 4))
}

test "a fill changes a painted area's sheet, and not its shape" {
  var frame = plank().airframe
  draw(edit frame, :fill, [at(12, 3)])
  expect frame.wing.by_sheet() == [(Sheet.plywood, plank().airframe.wing.cells())]
}

test "erasing the wing leaves the body that crosses it" {
  var frame = plank().airframe
  draw(edit frame, :erase, [at(12, 0)], reach: 1)
  expect frame.wing.cells().size == 410 - 9
  expect frame.body == plank().airframe.body
}
