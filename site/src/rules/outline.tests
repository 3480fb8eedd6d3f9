import ./shapes
import ./sketches { at }

// A small patch of board makes cells touch in every way.
type Near = Int where 0 <= it <= 5

fn sides(loops: [Loop]) -> List<(Point, Point)> {
  loops.flat_map(points => List.filled_by(points.size, i => (points[i], around(points, i + 1))))
}

fn area(loops: [Loop]) -> F64 { sides(loops).sum(((a, b)) => a.x * b.y - b.x * a.y) / 2.0 }

fn encloses(loops: [Loop], point: Point) -> Bool {
  crossings = sides(loops).count(((a, b)) => {
    (a.y > point.y) != (b.y > point.y)
      and point.x < a.x + (b.x - a.x) * (point.y - a.y) / (b.y - a.y)
  })

  crossings % 2 == 1
}

expect svg_path(trace_edges([at(2, 0), at(3, 0)])) == "M0.5 2L0.5 4L-0.5 4L-0.5 2Z"

test "a ring has an outline and a hole" {
  ring = shapes.box(at(0, -1), at(2, 1)).filter(cell => cell != at(1, 0))
  expect trace_edges(ring).map(points => area([points])) == [9.0, -1.0]
}

test "a rectangle keeps its corners, even at the board's edges" {
  cells = grid.all_cells()
  expect smooth_edges(cells) == trace_edges(cells)
}

test "a step becomes a slope of the same area" {
  cells = shapes.box(at(0, 0), at(3, 3)) + shapes.box(at(1, 4), at(3, 7))
  expect svg_path(smooth_edges(cells)) == "M3.5 0.5L5.5 1L7.5 1L7.5 4L-0.5 4L-0.5 0L1.5 0Z"
  expect area(smooth_edges(cells)) == 28.0
}

test "uneven stairs become an edge with no flats" {
  cells =
    [(0, 2), (1, 6), (2, 9), (3, 13)].flat_map(((row, end)) => shapes.box(at(row, 0), at(9, end)))
  expect svg_path(smooth_edges(cells)).contains("2.5 0.5L6.5 1.5L9.5 2.5")
}

test "an outline holds the middles of the painted cells, and of no others" (
  spots: List<(Near, Near)>,
) {
  patch = shapes.box(at(0, -1), at(6, 6))
  cells = patch.filter(cell => spots.any(((row, column)) => at(row, column) == cell))
  expect area(trace_edges(cells)) == F64(cells.size)

  loops = smooth_edges(cells)
  expect patch.filter(cell => encloses(loops, center_of(cell))) == cells
}
