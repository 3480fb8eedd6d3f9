import ./sketches { Patch, at, plank_body, plank_tail, plank_wing, sketch }

fn neutral(patches: [Patch]) -> F64? {
  frame = sketch(patches).airframe
  if wing_strips(frame).is_empty() { return none }
  neutral_station(surfaces(outline_strips(frame))).round()
}

expect neutral([plank_tail, plank_body]) is none

test "a rectangular wing alone is neutral at a quarter of its chord, whatever the body" {
  expect neutral([plank_wing]) == 12_500.0
  expect neutral([plank_wing, plank_body]) == 12_500.0
}

test "a tail moves the neutral point back" {
  // The wing gains 410 × 4.1/6.1 = 275.57. The tail gains 60 × 3.75/5.75 × 0.9 × (1 − 4/6.1) =
  // 12.124, and is 24.5 cells behind it.
  expect neutral([plank_wing, plank_tail]) == 13_532.0
}

test "a canard moves it forward, and shades only the middle of the wing" {
  // The canard gains 39.13, at 1 cell. The wing gains 275.57 × (15/41 × 0.2739 + 26/41) = 202.37.
  expect neutral([plank_wing, Patch { part: :tail, from: at(0, 0), to: at(3, 7) }]) == 10_637.0
}

test "a canard and a tail are separate surfaces, and the tail is in the wake of both" {
  canard = Patch { part: :tail, from: at(0, 0), to: at(3, 7) }
  wing = Patch { part: :wing, from: at(23, 0), to: at(32, 20) }
  tail = Patch { part: :tail, from: at(49, 0), to: at(52, 7) }

  // They gain 39.13, 202.37 and 12.124 × 0.2739 = 3.32, at 1, 25.5 and 50 cells.
  expect neutral([canard, wing, tail]) == 21_916.0
}

test "a tail that's close behind the wing keeps less of its gain" {
  // The wing gains 360.49 at 11.25 cells. The tail gains 226.24 × (5.5 − 2.5) / (5.5 + 1.5) =
  // 96.96, and is 5.5 cells behind it.
  wing = Patch { part: :wing, from: at(10, 0), to: at(14, 40) }
  expect neutral([wing, Patch { part: :tail, from: at(16, 0), to: at(18, 40) }]) == 12_416.0
}

test "a tail wholly in the wake of a stubby wing gains nothing, and never less" {
  stubby = Patch { part: :wing, from: at(10, 0), to: at(19, 7) }
  expect neutral([stubby, plank_tail]) == 12_500.0
}

test "a slot adds no span, and a gap in the middle isn't part of it" {
  halves = Patch { part: :wing, from: at(0, 3), to: at(8, 7) }
  slot = Patch { part: :wing, sheet: none, from: at(4, 0), to: at(4, 40) }

  // There are 20 strips of 4 cells, which lift 1 and 6 cells back.
  expect surface(wing_strips(sketch([halves, slot]).airframe))
    == Surface { area: 80, span: 10, mean_chord: 4000, lift_station: 3500.0 }
}

// The plank's wing lifts in row 12. A strip that starts in row 13 or later lifts behind that.
test "a tail never moves the neutral point forward, nor a canard back" (from: Cell, to: Cell) {
  with_tail = neutral([plank_wing, Patch { part: :tail, from, to }]) else panic("it has a wing")
  (first, last) = (min(from.row, to.row), max(from.row, to.row))
  if first >= 13 { expect 12_500.0 <= with_tail <= F64(last + 1) * 1000.0 }
  if last <= 11 { expect F64(first) * 1000.0 <= with_tail <= 12_500.0 }
}

test "a tail that's hidden under the wing adds no lift" {
  expect neutral([plank_wing, Patch { part: :tail, from: at(17, 0), to: at(19, 9) }]) == 12_500.0
}

test "long strips count for more than short ones, and the center strip counts once" {
  root = Patch { part: :wing, from: at(0, 0), to: at(7, 0) }
  tips = Patch { part: :wing, from: at(6, 1), to: at(7, 1) }

  // The lift is (8 × 2 + 4 × 6.5) / 12 cells back, and the mean chord is (64 + 4 + 4) / 12.
  expect surface(wing_strips(sketch([root, tips]).airframe))
    == Surface { area: 12, span: 3, mean_chord: 6000, lift_station: 3500.0 }
}

test "an elevon is part of the wing's chord, and a tail that stands apart isn't" {
  elevon = Patch { part: :tail, from: at(20, 0), to: at(21, 20) }
  expect surface(wing_strips(sketch([plank_wing, elevon, plank_tail]).airframe))
    == Surface { area: 492, span: 41, mean_chord: 12_000, lift_station: 13_000.0 }
}

fn areas(patches: [Patch]) -> List<Int> {
  surfaces(outline_strips(sketch(patches).airframe)).map(found => found.area)
}

test "a wing is one surface across a gap for a boom" {
  gap = Patch { part: :wing, sheet: none, from: at(0, 9), to: at(59, 10) }
  expect areas([plank_wing, gap, plank_tail]) == [370, 60]
}

type HoleSide = Int where 1 <= it <= 5
type Holes = List<(HoleSide, HoleSide, u8)> where it.size <= 3

test "a wing is one surface, whatever small holes it has" (holes: Holes) {
  var patches: List<Patch> = [plank_wing, plank_tail], area = 410
  for i, (length, width, offset) in holes {
    (row, column) = (11 + Int(offset) % (9 - length), 1 + 6 * i)
    to = at(row + length - 1, column + width - 1)
    patches.push(Patch { part: :wing, sheet: none, from: at(row, column), to })
    area -= 2 * length * width
  }

  expect areas(patches) == [area, 60]
}

test "a long slot parts two surfaces, even if it's closed at both ends" {
  slot = Patch { part: :wing, sheet: none, from: at(15, 0), to: at(15, 18) }
  expect areas([plank_wing, slot]) == [225, 148]
}

test "a glider that's painted in one piece still has a wing and a tail" {
  // The body's strip goes with the wing.
  expect areas([plank_wing, plank_tail, plank_body].map(it => Patch { ..it, part: :wing }))
    == [440, 56]
}

test "a swept wing stays one surface as it passes the canard and the tail" {
  steps = List.filled_by(12, i => Patch { part: :wing, from: at(20 + i, i), to: at(20 + i, i) })
  ends = [15, 28].map(row => Patch { part: :tail, from: at(row, 0), to: at(row + 1, 3) })
  expect areas(steps + ends) == [14, 14, 23]
}

test "the strips hold each cell of the wing and tail once, and so do the surfaces" (
  patches: List<Patch>,
) {
  frame = sketch(patches).airframe
  cells = outline_strips(frame)
    .flat_map(strip => List.filled_by(strip.chord, i => at(strip.front + i, strip.column)))
  expect cells.sorted_by(cell => cell.index())
    == frame.cells().filter(cell => frame.wing.has(cell) or frame.tail.has(cell))
  expect areas(patches).sum() == cells.size
}
