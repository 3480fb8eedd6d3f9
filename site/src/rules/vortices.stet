// Finds the neutral point of a flat planform. Each cell lifts by a horseshoe vortex. They all act
// on each other, so their strengths are found together, as those that let no air through any cell.
//
// A full mat has 2,460 unknowns, which would take many seconds to eliminate. So this closes in on
// them in rounds, by generalized conjugate residuals with a Gauss-Seidel sweep for each round.
import ./grid { Cell, column_count, last_column, row_count, stations_per_cell }

// The strengths have settled once no more than this share of the air leaks through.
const allowed_leak = 0.00001

// This bounds the wait for the figures. It's about twice what any planform has been seen to need.
const round_limit = 50

const half_columns = last_column + 1

// How many rows one cell can be ahead of or behind another, counting level once.
const offset_rows = 2 * row_count - 1

// A cell of the right half, numbered a row at a time from the nose.
type Place = Int where 0 <= it < row_count * half_columns

// The downwash in one column from a vortex of unit strength and its mirror image, for each place
// where that can be, from furthest ahead to furthest behind. A vortex on the center line is its own
// image, so its strength comes out halved, and every strength counts alike toward the lift.
type ColumnWashes = List<F64> where it.size == offset_rows * half_columns
type Influences = List<ColumnWashes> where it.size == half_columns

// A vortex crosses its cell a quarter of the way back, and trails from both sides. The air is met
// three quarters of the way back.
fn influences() -> Influences {
  alone = List.filled_by(offset_rows * column_count, i => {
    (behind, beside) = (F64(row_count - 1 - i / column_count) + 0.5, F64(i % column_count))
    corner_wash(behind, beside + 0.5) - corner_wash(behind, beside - 0.5)
  })

  List.filled_by(half_columns, here => List.filled_by(offset_rows * half_columns, i => {
    (level, source) = (i / half_columns * column_count, i % half_columns)
    alone[level + (here - source).abs()] + alone[level + here + source]
  }))
}

fn corner_wash(behind: F64, beside: F64) -> F64 {
  (1.0 + (behind * behind + beside * beside).sqrt() / behind) / beside
}

// Nearly all the time is spent here, so each source takes just one lookup.
fn wash_at(known: Influences, here: Place, sources: [Place], strengths: [F64]) -> F64 {
  require sources.size == strengths.size

  washes = known[here % half_columns]
  start = (row_count - 1 - here / half_columns) * half_columns
  var wash = 0.0
  for i, source in sources { wash += strengths[i] * washes[start + source] }

  wash
}

// A strength for each cell, and the downwash that they make together at each.
data Loading { strengths: List<F64>, washes: List<F64> } where strengths.size == washes.size

fn Loading.add(edit self, share: F64, other: Loading) {
  require other.washes.size == @washes.size
  claim @washes.size == old @washes.size

  for i, edit strength in @strengths { strength += share * other.strengths[i] }
  for i, edit wash in @washes { wash += share * other.washes[i] }
}

// The multiple of this loading whose downwash comes nearest to `wanted`.
fn Loading.share_for(self, wanted: [F64]) -> F64 { dot(@washes, wanted) / dot(@washes, @washes) }

fn dot(first: [F64], second: [F64]) -> F64 {
  var sum = 0.0
  for i, value in first { sum += value * second[i] }

  sum
}

// Goes from nose to tail, giving each cell the strength that stops its own leak. That's a good
// guess, since a cell acts far more on what's behind it than on what's ahead.
fn sweep(half: [Place], known: Influences, leaks: [F64]) -> Loading {
  require leaks.size == half.size
  claim result.washes.size == half.size

  var strengths = List.filled(half.size, 0.0)
  for i, here in half {
    from_ahead = wash_at(known, here, half[..i], strengths[..i])
    strengths[i] = (leaks[i] - from_ahead) / wash_at(known, here, [here], [1.0])
  }

  washes = List.filled_by(
    half.size,
    i => leaks[i] + wash_at(known, half[i], half[i + 1..], strengths[i + 1..]),
  )

  Loading { strengths, washes }
}

// It's rough if the rounds ran out before the strengths had settled.
pub data Neutral { station: Int, is_rough: Bool }

// Where the planform lifts, with its mirror image.
pub fn neutral_point(is_lifting: fn(Cell) -> Bool, most_rounds: Int = round_limit) -> Neutral {
  claim never panics

  cells = grid.all_cells().filter(cell => cell.column >= 0 and is_lifting(cell))
  half: List<Place> = cells.map(cell => cell.row * half_columns + cell.column)
  known = influences()
  var total = Loading {
    strengths: List.filled(half.size, 0.0),
    washes: List.filled(half.size, 0.0),
  }

  var leaks = List.filled(half.size, 1.0), earlier = List<Loading>()
  while earlier.size < most_rounds and not is_settled(leaks) {
    invariant leaks.size == half.size and total.washes.size == half.size
    invariant every done in earlier { done.washes.size == half.size }

    // Without what the earlier rounds have done, this one can't undo their work.
    var step = sweep(half, known, leaks)
    for done in earlier { step.add(-done.share_for(step.washes), done) }

    total.add(step.share_for(leaks), step)
    leaks = total.washes.map(wash => 1.0 - wash)
    earlier.push(step)
  }

  stations = cells.map(cell => (F64(cell.row) + 0.25) * F64(stations_per_cell))
  station = dot(total.strengths, stations) / total.strengths.sum()
  Neutral {
    station: station.round().to_int_clamped(0, row_count * stations_per_cell),
    is_rough: not is_settled(leaks),
  }
}

fn is_settled(leaks: [F64]) -> Bool {
  dot(leaks, leaks) <= allowed_leak * allowed_leak * F64(leaks.size)
}
