import ./airframe { Part }
import ./balance { target_for, verdict }
import ./design { Design, Margin }
import ./grid { Cell }
import ./items
import ./lattice { lattice_neutral, lifting_cells }
import ./layer { Layer }
import ./shapes
import ./sketches { Patch, at, item, plank, plank_body, plank_tail, plank_wing, sketch }
import ./strips { wing_strips }
import ./weight { weigh }

fn neutral(patches: [Patch]) -> Int? {
  frame = sketch(patches).airframe
  if wing_strips(frame).is_empty() { return none }
  neutral_point(frame).station
}

expect neutral([plank_tail, plank_body]) is none

// The neutral points in these tests are the lattice's.
test "a rectangular wing alone is neutral just ahead of a quarter of its chord, whatever the body" {
  expect neutral([plank_wing]) == 12_330
  expect neutral([plank_wing, plank_body]) == 12_330
}

test "a tail moves the neutral point back" { expect neutral([plank_wing, plank_tail]) == 13_866 }

test "a canard moves the neutral point forward" {
  expect neutral([plank_wing, Patch { part: :tail, from: at(0, 0), to: at(3, 7) }]) == 10_489
}

test "a canard and a tail both count toward the neutral point" {
  canard = Patch { part: :tail, from: at(0, 0), to: at(3, 7) }
  wing = Patch { part: :wing, from: at(23, 0), to: at(32, 20) }
  tail = Patch { part: :tail, from: at(49, 0), to: at(52, 7) }
  expect neutral([canard, wing, tail]) == 23_288
}

test "a tail that's close behind the wing lifts little" {
  wing = Patch { part: :wing, from: at(10, 0), to: at(14, 40) }
  expect neutral([wing, Patch { part: :tail, from: at(16, 0), to: at(18, 40) }]) == 12_307
}

test "a tail wholly in the wake of a stubby wing still lifts" {
  stubby = Patch { part: :wing, from: at(10, 0), to: at(19, 7) }
  expect neutral([stubby, plank_tail]) == 14_140
}

// The plank's wing lifts in row 12. A strip that starts in row 13 or later lifts behind that.
test "a tail never moves the neutral point forward, nor a canard back" (from: Cell, to: Cell) {
  with_tail = neutral([plank_wing, Patch { part: :tail, from, to }]) else panic("it has a wing")
  (first, last) = (min(from.row, to.row), max(from.row, to.row))
  if first >= 13 { expect 12_330 <= with_tail <= (last + 1) * 1000 }
  if last <= 11 { expect first * 1000 <= with_tail <= 12_330 }
}

test "the neutral point follows the planform, whichever of it is painted as wing or tail" (
  patches: List<Patch>,
) {
  frame = sketch([plank_tail] + patches + [plank_wing]).airframe
  var all_wing = Airframe { ..frame, tail: Layer() }
  all_wing.wing.paint_all(frame.tail.cells(), :thin_foam)
  margin = Design {}.margin
  expect target_for(frame, margin)?.neutral == target_for(all_wing, margin)?.neutral
}

test "a tail that's hidden under the wing adds no lift" {
  expect neutral([plank_wing, Patch { part: :tail, from: at(17, 0), to: at(19, 9) }]) == 12_330
}

// A station is a thousandth of a cell, so this leaves room for little more than rounding.
fn is_within_a_station_of_lattice(patches: [Patch]) -> Bool {
  frame = sketch(patches).airframe
  (F64(neutral_point(frame).station) - lattice_neutral(frame.cells())).abs() < 1.0
}

test "a gap for a boom doesn't throw the neutral point off" {
  gap = Patch { part: :wing, sheet: none, from: at(0, 9), to: at(59, 10) }
  expect is_within_a_station_of_lattice([plank_wing, gap, plank_tail])
}

type HoleSide = Int where 1 <= it <= 5
type Holes = List<(HoleSide, HoleSide, u8)> where it.size <= 3

test "small holes don't throw the neutral point off" (holes: Holes) {
  var patches: List<Patch> = [plank_wing, plank_tail]
  for i, (length, width, offset) in holes {
    (row, column) = (11 + Int(offset) % (9 - length), 1 + 6 * i)
    to = at(row + length - 1, column + width - 1)
    patches.push(Patch { part: :wing, sheet: none, from: at(row, column), to })
  }

  expect is_within_a_station_of_lattice(patches)
}

test "a long slot that's closed at both ends doesn't throw the neutral point off" {
  slot = Patch { part: :wing, sheet: none, from: at(15, 0), to: at(15, 18) }
  expect is_within_a_station_of_lattice([plank_wing, slot])
}

test "painting the whole glider as wing doesn't throw the neutral point off" {
  expect is_within_a_station_of_lattice([plank_wing, plank_tail, plank_body].map(it => Patch {
    ..it,
    part: :wing,
  }))
}

test "a swept wing that passes the canard and the tail doesn't throw the neutral point off" {
  steps = List.filled_by(12, i => Patch { part: :wing, from: at(20 + i, i), to: at(20 + i, i) })
  ends = [15, 28].map(row => Patch { part: :tail, from: at(row, 0), to: at(row + 1, 3) })
  expect is_within_a_station_of_lattice(steps + ends)
}

test "lightening holes in the wing don't make the glider nose-heavy" {
  holes = [3, 8, 13].map(column => Patch {
    part: :wing,
    sheet: none,
    from: at(13, column),
    to: at(15, column + 2),
  })

  frame = sketch([plank_wing, plank_tail] + holes).airframe
  target = target_for(frame, Design {}.margin) else panic("it has a wing")
  expect target.margin_at(lattice_neutral(frame.cells())).round() == 0.0
}

// This is what README.md promises of any shape.
fn expect_within_3_percent_of_lattice(frame: Airframe) {
  target = target_for(frame, Design {}.margin) else return
  expect target.margin_at(lattice_neutral(lifting_cells(frame))).abs() <= 3.0
  expect not neutral_point(frame).is_rough
}

// Any straight wing of up to 61 by 6 cells, at least four times as wide as it's long, with a tail
// or a canard that's no larger. That may be anywhere, even touching the wing or under it.
type WingChord = Int where 3 <= it <= 6
type Offset = Int where -12 <= it <= 12

test "a straight wing and its tail are put within 3% of a vortex lattice's neutral point" (
  chord: WingChord,
  tail_chord: u8,
  reach: u8,
  tail_reach: u8,
  offset: Offset,
) {
  tip = 30 - Int(reach) % (31 - 2 * chord)
  tail_front = 25 + offset
  tail_back = tail_front + chord - 1 - Int(tail_chord) % chord
  frame = sketch([
    Patch { part: :wing, from: at(25, 0), to: at(24 + chord, tip) },
    Patch { part: :tail, from: at(tail_front, 0), to: at(tail_back, tip - Int(tail_reach) % tip) },
  ]).airframe

  expect_within_3_percent_of_lattice(frame)
}

// A panel with straight edges. It may be stubby, tapered to a point, or swept either way.
data Panel { front: Int, root: Int, tip: Int, sweep: Int, reach: Int }
  where 0 <= front <= 50
    and 1 <= root <= 20
    and 1 <= tip <= 12
    and -20 <= sweep <= 20
    and 1 <= reach <= 24

// Any of it that's off the mat is squeezed onto the first or last row.
fn Panel.patches(self, part: Part) -> List<Patch> {
  List.filled_by(@reach + 1, column => {
    front = @front + @sweep * column / @reach
    back = front + @root - 1 + (@tip - @root) * column / @reach
    Patch { part, from: grid.nearest_cell(front, column), to: grid.nearest_cell(back, column) }
  })
}

// A hole, a slot or a notch, placed from the front of the wing's root.
data Cutout { back: Int, out: Int, length: Int, width: Int }
  where 0 <= back <= 15 and 0 <= out <= 20 and 0 <= length <= 8 and 0 <= width <= 20

type Others = List<(Panel, Bool)> where it.size <= 2
type Cutouts = List<Cutout> where it.size <= 4

test "any wing's neutral point is within 3% of its chord of the lattice's, either way" (
  wing: Panel,
  others: Others,
  cutouts: Cutouts,
) {
  var patches = wing.patches(:wing) + [plank_body]
  for (other, is_wing) in others {
    patches += other.patches(if is_wing { :wing } else { :tail })
  }

  for cutout in cutouts {
    from = grid.nearest_cell(wing.front + cutout.back, cutout.out)
    to = grid.nearest_cell(from.row + cutout.length, from.column + cutout.width)
    patches.push(Patch { part: :wing, sheet: none, from, to })
  }

  expect_within_3_percent_of_lattice(sketch(patches).airframe)
}

type Blots = List<(Cell, u8, Bool)> where it.size <= 30

test "blots of wing and tail anywhere on the mat are put within 3% of the lattice's neutral point" (
  blots: Blots,
) {
  var frame = Airframe {}
  for (cell, size, is_wing) in blots {
    part: Part = if is_wing { :wing } else { :tail }
    frame.layer(part).paint_all(shapes.dab(cell, Int(size) % 3), :thin_foam)
  }

  expect_within_3_percent_of_lattice(frame)
}

// Both are in millimeters from the mat's top.
fn balance_and_neutral(design: Design) -> (F64, F64) {
  target = target_for(design.airframe, design.margin) else panic("it has a wing")
  center = weigh(design).center() else panic("it has weight")
  ((center / 100.0).round(), F64(target.neutral) / 100.0)
}

fn flying_wing(wing: [Patch], body_end: grid.Row, ballast: items.Grams) -> Design {
  Design {
    ..sketch(wing + [Patch { ..plank_body, to: at(body_end, 0) }]),
    items: [item(:ballast, ballast, 0)],
    margin: Margin { low: 4, high: 9 },
  }
}

test "a square wing that balances behind the lattice's neutral point is unstable" {
  design = flying_wing([Patch { part: :wing, from: at(10, 0), to: at(30, 10) }], 30, 2.5)
  (center, neutral) = balance_and_neutral(design)
  expect center == 143.0 and 129.0 <= neutral <= 142.0
  expect verdict(design) == :unstable
}

test "a swept wing that balances behind the lattice's neutral point isn't balanced" {
  strips = List.filled_by(31, column => {
    front = 10 + 2 * column / 3
    Patch { part: :wing, from: at(front, column), to: at(front + 9, column) }
  })

  design = flying_wing(strips, 19, 0.5)
  (center, neutral) = balance_and_neutral(design)
  expect center == 218.0 and 214.0 <= neutral <= 220.0
  expect verdict(design) != :balanced
}

test "large holes in the wing don't make a stable glider seem unstable" {
  holes = [2, 10].map(column => Patch {
    part: :wing,
    sheet: none,
    from: at(12, column),
    to: at(17, column + 5),
  })

  painted = sketch([plank_wing, plank_tail, plank_body] + holes)
  design = Design { ..painted, items: [item(:ballast, 1.3, 0)] }
  (center, neutral) = balance_and_neutral(design)
  expect center == 160.0 and 167.0 <= neutral <= 171.0
  expect verdict(design) != :unstable
  expect 136.0 <= balance_and_neutral(plank()).1 <= 142.0
}
