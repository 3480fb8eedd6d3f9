// Turns cells into outlines, to draw and to cut along.
import ./grid { Cell }

// In cells, where x is 0 on the center line and y is 0 at the board's top edge.
pub data Point { x: F64, y: F64 }

// The corners of a closed shape. They go clockwise round material, and the other way round a hole.
pub type Loop = List<Point>

// A smoothed step slopes for at most this many cells on each side.
const longest_slope = 8.0

pub fn center_of(cell: Cell) -> Point { Point { x: F64(cell.column), y: F64(cell.row) + 0.5 } }

// A walk along one side of a cell, with the cell on its right.
data Edge { cell: Cell, heading: Heading }

table Heading | down: Int | across: Int {
  east        | 0         | 1
  south       | 1         | 0
  west        | 0         | -1
  north       | -1        | 0
}

fn Heading.turned(self, quarters: Int) -> Heading {
  Heading.all[(Int(self) + quarters).floor_mod(4)]
}

fn Edge.end(self) -> Point {
  (center, left) = (center_of(@cell), @heading.turned(-1))
  Point {
    x: center.x + F64(@heading.across + left.across) / 2.0,
    y: center.y + F64(@heading.down + left.down) / 2.0,
  }
}

fn Edge.index(self) -> Int { @cell.index() * 4 + Int(@heading) }

// The next cell that way, if it's part of the shape.
fn neighbor(cell: Cell, heading: Heading, is_inside: [Bool]) -> Cell? {
  next = try grid.cell_at(cell.row + heading.down, cell.column + heading.across)
  if is_inside[next.index()] { next } else { none }
}

fn Edge.next(self, is_inside: [Bool]) -> Edge {
  ahead = neighbor(@cell, @heading, is_inside)
    else return Edge { cell: @cell, heading: @heading.turned(1) }
  left = @heading.turned(-1)
  match neighbor(ahead, left, is_inside) {
    some(cell) => Edge { cell, heading: left }
    none => Edge { cell: ahead, heading: @heading }
  }
}

// The exact edges of the cells.
pub fn trace_edges(cells: [Cell]) -> List<Loop> {
  var is_inside = List.filled(grid.cell_count, false)
  for cell in cells { is_inside[cell.index()] = true }

  var walked = Set<Int>(), loops = List<Loop>()
  for cell in cells {
    // Every loop goes along the top of some cell.
    var edge = Edge { cell, heading: :east }
    if neighbor(cell, :north, is_inside) is not none or walked.has(edge.index()) { continue }

    var corners = List<Point>()
    while not walked.has(edge.index()) {
      walked.add(edge.index())
      next = edge.next(is_inside)
      if next.heading != edge.heading { corners.push(edge.end()) }
      edge = next
    }

    loops.push(corners)
  }

  loops
}

// The outline with each step of one cell turned into a slope through its middle. That gains as much
// on one side of the step as it loses on the other. Other corners stay square.
pub fn smooth_edges(cells: [Cell]) -> List<Loop> {
  trace_edges(cells).map(corners => smooth(corners))
}

// Side `i` goes from corner `i` to the next. Each side keeps what the slopes at its ends leave.
fn smooth(corners: [Point]) -> Loop {
  var points = List<Point>()
  for i, start in corners {
    end = around(corners, i + 1)
    if is_step(corners, i) {
      points.push(start.toward(end, 0.5))
      continue
    }

    (lead, trail) = (slope_reach(corners, i - 1), slope_reach(corners, i + 1))

    // The treads of a painted diagonal differ by a cell, which would leave kinks in a straight
    // edge.
    is_tread = lead > 0.0 and trail > 0.0 and is_jog(corners, i)
    if is_tread and start.distance(end) - lead - trail <= 1.0 { continue }
    points.push(start.toward(end, lead))
    if trail > 0.0 { points.push(end.toward(start, trail)) }
  }

  points
}

// Whether the outline goes the same way after side `i` as before it.
fn is_jog(corners: [Point], i: Int) -> Bool {
  (a, b) = (around(corners, i - 1), around(corners, i))
  (c, d) = (around(corners, i + 1), around(corners, i + 2))
  (b.x - a.x) * (d.x - c.x) + (b.y - a.y) * (d.y - c.y) > 0.0
}

fn is_step(corners: [Point], i: Int) -> Bool {
  side_length(corners, i) == 1.0 and is_jog(corners, i)
}

// How far the slope through side `i` goes each way, which is 0 unless that's a step.
fn slope_reach(corners: [Point], i: Int) -> F64 {
  if not is_step(corners, i) { return 0.0 }
  min(min(side_length(corners, i - 1), side_length(corners, i + 1)) / 2.0, longest_slope)
}

fn side_length(corners: [Point], i: Int) -> F64 {
  around(corners, i).distance(around(corners, i + 1))
}

fn around(corners: [Point], i: Int) -> Point { corners[i.floor_mod(corners.size)] }

// This is only for two points on the same grid line.
fn Point.distance(self, other: Point) -> F64 { (other.x - @x).abs() + (other.y - @y).abs() }

fn Point.toward(self, other: Point, length: F64) -> Point {
  whole = @distance(other)
  Point { x: @x + (other.x - @x) / whole * length, y: @y + (other.y - @y) / whole * length }
}

pub fn svg_path(loops: [Loop]) -> Text {
  loops.map(points => "M" + points.map(point => "{point.x} {point.y}").join("L") + "Z").join("")
}
