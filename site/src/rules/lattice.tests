// A slow second opinion on the neutral point, by the vortex lattice method. Each cell carries a
// horseshoe vortex, and their strengths are solved together, so that no air passes through any
// cell.
import ./airframe { Airframe, Part }
import ./grid { Cell }
import ./shapes

// The upward flow at (x, y) from a vortex that crosses `cell` a quarter of the way back, and trails
// from its sides.
fn flow_from(cell: Cell, x: F64, y: F64) -> F64 {
  behind = x - (F64(cell.row) + 0.25)
  [-0.5, 0.5].sum(side => {
    beside = y - (F64(cell.column) + side)
    distance = (behind * behind + beside * beside).sqrt()
    -side * (beside / distance / behind + (1.0 + behind / distance) / beside)
  })
}

fn both_sides(cell: Cell) -> List<Cell> {
  if cell.column == 0 { [cell] } else { [cell, cell.mirrored()] }
}

// Gaussian elimination, where each equation ends with its right-hand side.
fn solve(take equations: List<List<F64>>) -> List<F64> {
  var rows = equations
  size = rows.size
  for pivot in 0..size {
    leading = copy rows[pivot]
    for i, edit row in rows {
      if i == pivot { continue }
      factor = row[pivot] / leading[pivot]
      for j in pivot..=size { row[j] -= factor * leading[j] }
    }
  }

  List.filled_by(size, i => rows[i][size] / rows[i][i])
}

// The neutral point of a flat, mirrored planform, as a station.
pub fn lattice_neutral(planform: [Cell]) -> F64 {
  half = planform.filter(cell => cell.column >= 0)
  strengths = solve(half.map(here => {
    (x, y) = (F64(here.row) + 0.75, F64(here.column))
    half.map(source => both_sides(source).sum(cell => flow_from(cell, x, y))) + [1.0]
  }))

  var lift = 0.0, moment = 0.0
  for i, source in half {
    for cell in both_sides(source) {
      lift += strengths[i]
      moment += strengths[i] * (F64(cell.row) * 1000.0 + 250.0)
    }
  }

  moment / lift
}

// Paints each gap in a row of wing or tail that body fills, a gap at a time.
pub fn painted_through(frame: Airframe) -> Airframe {
  var whole = frame
  painted = frame.cells().filter(cell => frame.wing.has(cell) or frame.tail.has(cell))
  for i in 1..painted.size {
    (left, right) = (painted[i - 1], painted[i])
    if left.row != right.row { continue }
    gap = shapes.box(left, right).filter(cell => cell != left and cell != right)
    part: Part = if frame.wing.has(left) and frame.wing.has(right) { :wing } else { :tail }
    if gap.all(cell => frame.body.has(cell)) { whole.layer(part).paint_all(gap, :thin_foam) }
  }

  whole
}

// The cells that the air meets.
pub fn lifting_cells(frame: Airframe) -> List<Cell> {
  whole = painted_through(frame)
  whole.cells().filter(cell => whole.wing.has(cell) or whole.tail.has(cell))
}

test "the lattice agrees with the textbooks on a long wing and on a square one" {
  // They give 25% of the chord, and about 17%.
  long = shapes.box(Cell { row: 0, column: 0 }, Cell { row: 1, column: 40 })
  square = shapes.box(Cell { row: 0, column: 0 }, Cell { row: 14, column: 7 })
  expect (lattice_neutral(long) / 20.0).round() == 25.0
  expect (lattice_neutral(square) / 150.0).round() == 17.0
}
