import ./lattice { lattice_neutral, lifting_cells }
import ./sketches { Patch, at, plank_body, plank_tail, plank_wing, sketch }

fn neutral(patches: [Patch]) -> Int? {
  frame = sketch(patches).airframe
  if wing_strips(frame).is_empty() { return none }
  neutral_point(frame).station
}

expect neutral([plank_tail, plank_body]) is none

// The neutral points in these tests are the lattice's.
test "a rectangular wing alone is neutral just ahead of a quarter of its chord, whatever the body" {
  expect neutral([plank_wing]) == 12_330
  expect neutral([plank_wing, plank_body]) == 12_330
}

test "a tail moves the neutral point back" { expect neutral([plank_wing, plank_tail]) == 13_866 }

test "a canard moves it forward" {
  expect neutral([plank_wing, Patch { part: :tail, from: at(0, 0), to: at(3, 7) }]) == 10_489
}

test "a canard and a tail both count" {
  canard = Patch { part: :tail, from: at(0, 0), to: at(3, 7) }
  wing = Patch { part: :wing, from: at(23, 0), to: at(32, 20) }
  tail = Patch { part: :tail, from: at(49, 0), to: at(52, 7) }
  expect neutral([canard, wing, tail]) == 23_288
}

test "a tail that's close behind the wing lifts little" {
  wing = Patch { part: :wing, from: at(10, 0), to: at(14, 40) }
  expect neutral([wing, Patch { part: :tail, from: at(16, 0), to: at(18, 40) }]) == 12_307
}

test "a tail wholly in the wake of a stubby wing still lifts" {
  stubby = Patch { part: :wing, from: at(10, 0), to: at(19, 7) }
  expect neutral([stubby, plank_tail]) == 14_140
}

test "a slot parts the strips, and a gap in the middle has none" {
  halves = Patch { part: :wing, from: at(0, 3), to: at(8, 7) }
  slot = Patch { part: :wing, sheet: none, from: at(4, 0), to: at(4, 40) }

  // There are 20 strips of 4 cells.
  expect surface(wing_strips(sketch([halves, slot]).airframe))
    == Surface { area: 80, mean_chord: 4000 }
}

// The plank's wing lifts in row 12. A strip that starts in row 13 or later lifts behind that.
test "a tail never moves the neutral point forward, nor a canard back" (from: Cell, to: Cell) {
  with_tail = neutral([plank_wing, Patch { part: :tail, from, to }]) else panic("it has a wing")
  (first, last) = (min(from.row, to.row), max(from.row, to.row))
  if first >= 13 { expect 12_330 <= with_tail <= (last + 1) * 1000 }
  if last <= 11 { expect first * 1000 <= with_tail <= 12_330 }
}

test "a tail that's hidden under the wing adds no lift" {
  expect neutral([plank_wing, Patch { part: :tail, from: at(17, 0), to: at(19, 9) }]) == 12_330
}

test "long strips count for more than short ones, and the center strip counts once" {
  root = Patch { part: :wing, from: at(0, 0), to: at(7, 0) }
  tips = Patch { part: :wing, from: at(6, 1), to: at(7, 1) }

  // The mean chord is (64 + 4 + 4) / 12.
  expect surface(wing_strips(sketch([root, tips]).airframe))
    == Surface { area: 12, mean_chord: 6000 }
}

test "an elevon is part of the wing's chord, and a tail that stands apart isn't" {
  elevon = Patch { part: :tail, from: at(20, 0), to: at(21, 20) }
  expect surface(wing_strips(sketch([plank_wing, elevon, plank_tail]).airframe))
    == Surface { area: 492, mean_chord: 12_000 }
}

fn is_near_lattice(patches: [Patch]) -> Bool {
  frame = sketch(patches).airframe
  (F64(neutral_point(frame).station) - lattice_neutral(frame.cells())).abs() < 1.0
}

test "a gap for a boom doesn't throw the neutral point off" {
  gap = Patch { part: :wing, sheet: none, from: at(0, 9), to: at(59, 10) }
  expect is_near_lattice([plank_wing, gap, plank_tail])
}

type HoleSide = Int where 1 <= it <= 5
type Holes = List<(HoleSide, HoleSide, u8)> where it.size <= 3

test "nor do small holes" (holes: Holes) {
  var patches: List<Patch> = [plank_wing, plank_tail]
  for i, (length, width, offset) in holes {
    (row, column) = (11 + Int(offset) % (9 - length), 1 + 6 * i)
    to = at(row + length - 1, column + width - 1)
    patches.push(Patch { part: :wing, sheet: none, from: at(row, column), to })
  }

  expect is_near_lattice(patches)
}

test "nor does a long slot that's closed at both ends" {
  slot = Patch { part: :wing, sheet: none, from: at(15, 0), to: at(15, 18) }
  expect is_near_lattice([plank_wing, slot])
}

test "nor does painting the whole glider in one piece" {
  expect is_near_lattice([plank_wing, plank_tail, plank_body].map(it => Patch {
    ..it,
    part: :wing,
  }))
}

test "nor does a swept wing that passes the canard and the tail" {
  steps = List.filled_by(12, i => Patch { part: :wing, from: at(20 + i, i), to: at(20 + i, i) })
  ends = [15, 28].map(row => Patch { part: :tail, from: at(row, 0), to: at(row + 1, 3) })
  expect is_near_lattice(steps + ends)
}

test "the strips hold each cell that the air meets once" (patches: List<Patch>) {
  frame = sketch(patches).airframe
  cells = outline_strips(Planform(frame))
    .flat_map(strip => List.filled_by(strip.chord, i => at(strip.front + i, strip.column)))
  expect cells.sorted_by(cell => cell.index()) == lifting_cells(frame)
}
