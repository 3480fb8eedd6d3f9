// Turns cells into outlines, to draw and to cut along.
import ./grid { Cell }

// In cells, where x is 0 on the center line and y is 0 at the board's top edge.
pub data Point { x: F64, y: F64 }

// The corners of a closed shape. They go clockwise round material, and the other way round a hole.
pub type Loop = List<Point>

// A smoothed step slopes for at most this many cells on each side.
const longest_slope = 5.0

pub fn center_of(cell: Cell) -> Point { Point { x: F64(cell.column), y: F64(cell.row) + 0.5 } }

// A walk along one side of a cell, with the cell on its right.
data Edge { cell: Cell, heading: Heading }

table Heading | down: Int | across: Int {
  east        | 0         | 1
  south       | 1         | 0
  west        | 0         | -1
  north       | -1        | 0
}

fn Heading.turned(self, quarters: Int) -> Heading {
  Heading.all[(Int(self) + quarters).floor_mod(4)]
}

fn Edge.end(self) -> Point {
  (center, left) = (center_of(@cell), @heading.turned(-1))
  Point {
    x: center.x + F64(@heading.across + left.across) / 2.0,
    y: center.y + F64(@heading.down + left.down) / 2.0,
  }
}

fn Edge.index(self) -> Int { @cell.index() * 4 + Int(@heading) }

// The next cell that way, if it's part of the shape.
fn neighbor(cell: Cell, heading: Heading, is_inside: [Bool]) -> Cell? {
  next = try grid.cell_at(cell.row + heading.down, cell.column + heading.across)
  if is_inside[next.index()] { next } else { none }
}

fn Edge.next(self, is_inside: [Bool]) -> Edge {
  ahead = neighbor(@cell, @heading, is_inside)
    else return Edge { cell: @cell, heading: @heading.turned(1) }
  left = @heading.turned(-1)
  match neighbor(ahead, left, is_inside) {
    some(cell) => Edge { cell, heading: left }
    none => Edge { cell: ahead, heading: @heading }
  }
}

// The exact edges of the cells.
pub fn trace_edges(cells: [Cell]) -> List<Loop> {
  var is_inside = List.filled(grid.cell_count, false)
  for cell in cells { is_inside[cell.index()] = true }

  var walked = Set<Int>(), loops = List<Loop>()
  for cell in cells {
    // Every loop goes along the top of some cell.
    var edge = Edge { cell, heading: :east }
    if neighbor(cell, :north, is_inside) is not none or walked.has(edge.index()) { continue }

    var corners = List<Point>()
    while not walked.has(edge.index()) {
      walked.add(edge.index())
      next = edge.next(is_inside)
      if next.heading != edge.heading { corners.push(edge.end()) }
      edge = next
    }

    loops.push(corners)
  }

  loops
}

// The outline with each step of one cell turned into a slope through its middle. That gains as much
// on one side of the step as it loses on the other. Other corners stay square.
pub fn smooth_edges(cells: [Cell]) -> List<Loop> {
  trace_edges(cells).map(corners => smooth(corners))
}

fn smooth(corners: [Point]) -> Loop {
  var points = List<Point>()
  for i, corner in corners {
    (before, after) = match (slope_reach(corners, i - 1), slope_reach(corners, i)) {
      (some(reach), _) => (0.5, reach)
      (_, some(reach)) => (reach, 0.5)
      else => (0.0, 0.0)
    }

    for point in [
      corner.toward(around(corners, i - 1), before),
      corner.toward(around(corners, i + 1), after),
    ] {
      if points.last() != point { points.push(point) }
    }
  }

  points
}

// If the side that starts at corner `i` is a step, returns how far its slope goes each way.
fn slope_reach(corners: [Point], i: Int) -> F64? {
  (a, b) = (around(corners, i - 1), around(corners, i))
  (c, d) = (around(corners, i + 1), around(corners, i + 2))
  goes_on = (b.x - a.x) * (d.x - c.x) + (b.y - a.y) * (d.y - c.y) > 0.0
  if b.distance(c) != 1.0 or not goes_on { return none }
  min(min(a.distance(b), c.distance(d)) / 2.0, longest_slope)
}

fn around(corners: [Point], i: Int) -> Point { corners[i.floor_mod(corners.size)] }

// This is only for two points on the same grid line.
fn Point.distance(self, other: Point) -> F64 { (other.x - @x).abs() + (other.y - @y).abs() }

fn Point.toward(self, other: Point, length: F64) -> Point {
  whole = @distance(other)
  Point { x: @x + (other.x - @x) / whole * length, y: @y + (other.y - @y) / whole * length }
}

pub fn svg_path(loops: [Loop]) -> Text {
  loops.map(points => "M" + points.map(point => "{point.x} {point.y}").join("L") + "Z").join("")
}
