// Finds the neutral point of a flat outline. Each strip is divided into its cells, and each cell
// lifts by a horseshoe vortex. They all act on each other, so their strengths are found together,
// as those that let no air through any cell.
//
// A full mat has 2,460 unknowns, which would take many seconds to eliminate. So this closes in on
// them in rounds, by generalized conjugate residuals with a Gauss-Seidel sweep for each round.
import ./grid { Cell, last_column, row_count, stations_per_cell }

// The strengths have settled once no more than this share of the air leaks through.
const allowed_leak = 0.00001

// How many places one cell can be in, as seen from another or from its mirror image.
const offset_columns = 3 * last_column + 1
const offset_count = (2 * row_count - 1) * offset_columns

// The downwash that a vortex of unit strength makes at each of those places.
type Influences = List<F64> where it.size == offset_count

// A vortex crosses its cell a quarter of the way back, and trails from both sides. The air is met
// three quarters of the way back.
fn influences() -> Influences {
  List.filled_by(offset_count, i => {
    behind = F64(i / offset_columns - (row_count - 1)) + 0.5
    beside = F64(i % offset_columns - last_column)
    corner_wash(behind, beside + 0.5) - corner_wash(behind, beside - 0.5)
  })
}

fn corner_wash(behind: F64, beside: F64) -> F64 {
  (1.0 + (behind * behind + beside * beside).sqrt() / behind) / beside
}

// The downwash at `here` from `source` and its mirror image. A cell on the center line is its own
// image, so its strength comes out halved, and every strength counts alike toward the lift.
fn influence(known: Influences, here: Cell, source: Cell) -> F64 {
  place = (here.row - source.row + row_count - 1) * offset_columns + here.column + last_column
  known[place - source.column] + known[place + source.column]
}

// A strength for each cell, and the downwash that they make together at each.
data Loading { strengths: List<F64>, washes: List<F64> }

fn Loading.add(edit self, share: F64, other: Loading) {
  for i, edit strength in @strengths { strength += share * other.strengths[i] }
  for i, edit wash in @washes { wash += share * other.washes[i] }
}

// The multiple of this loading whose downwash comes nearest to `wanted`.
fn Loading.share_for(self, wanted: [F64]) -> F64 { dot(@washes, wanted) / dot(@washes, @washes) }

fn dot(first: [F64], second: [F64]) -> F64 {
  var sum = 0.0
  for i, value in first { sum += value * second[i] }

  sum
}

// Goes from nose to tail, giving each cell the strength that stops its own leak. That's a good
// guess, since a cell acts far more on what's behind it than on what's ahead.
fn sweep(half: [Cell], known: Influences, leaks: [F64]) -> Loading {
  var strengths = List.filled(half.size, 0.0)
  for i, here in half {
    from_ahead = wash_from(half[..i], strengths[..i], known, here)
    strengths[i] = (leaks[i] - from_ahead) / influence(known, here, here)
  }

  washes = List.filled_by(
    half.size,
    i => leaks[i] + wash_from(half[i + 1..], strengths[i + 1..], known, half[i]),
  )

  Loading { strengths, washes }
}

fn wash_from(sources: [Cell], strengths: [F64], known: Influences, here: Cell) -> F64 {
  var wash = 0.0
  for i, source in sources { wash += strengths[i] * influence(known, here, source) }

  wash
}

// The station at which the outline lifts, with its mirror image.
pub fn neutral_point(is_lifting: fn(Cell) -> Bool) -> Int {
  half = grid.all_cells().filter(cell => cell.column >= 0 and is_lifting(cell))
  known = influences()
  var total = Loading {
    strengths: List.filled(half.size, 0.0),
    washes: List.filled(half.size, 0.0),
  }

  var leaks = List.filled(half.size, 1.0), earlier = List<Loading>()
  while not is_settled(leaks) {
    // Without what the earlier rounds have done, this one can't undo their work.
    var step = sweep(half, known, leaks)
    for done in earlier { step.add(-done.share_for(step.washes), done) }

    total.add(step.share_for(leaks), step)
    leaks = total.washes.map(wash => 1.0 - wash)
    earlier.push(step)
  }

  stations = half.map(cell => (F64(cell.row) + 0.25) * F64(stations_per_cell))
  station = dot(total.strengths, stations) / total.strengths.sum()
  station.round().to_int_clamped(0, row_count * stations_per_cell)
}

fn is_settled(leaks: [F64]) -> Bool {
  dot(leaks, leaks) <= allowed_leak * allowed_leak * F64(leaks.size)
}
