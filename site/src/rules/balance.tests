import ./airframe { Part }
import ./items
import ./lattice { lattice_neutral, lifting_cells }
import ./layer { Layer }
import ./shapes
import ./sketches { Patch, at, item, plank, plank_body, plank_tail, plank_wing, sketch }

expect verdict(Design {}) == :no_wing
expect verdict(sketch([plank_body, plank_tail])) == :no_wing
expect verdict(sketch([plank_wing])) == :unstable

expect target_for(plank().airframe, Margin { low: 8, high: 15 })
  == Target { front: 12_366, back: 13_066, neutral: 13_866, chord: 10_000 }

test "the range is the one that was chosen, for a wing of one cell or of the whole board" {
  margin = Margin { low: 2, high: 30 }
  speck = sketch([Patch { part: :wing, from: at(59, 40), to: at(59, 40) }])
  slab = sketch([Patch { part: :wing, from: at(0, 0), to: at(59, 40) }])
  expect target_for(speck.airframe, margin)
    == Target { front: 58_950, back: 59_230, neutral: 59_250, chord: 1000 }
  expect target_for(slab.airframe, margin)
    == Target { front: -6705, back: 10_095, neutral: 11_295, chord: 60_000 }
}

test "the range includes its ends, and the neutral point itself is unstable" {
  target = Target(20_000, 10_000, Margin { low: 5, high: 15 })
  stations = [18_499, 18_500, 19_500, 19_501, 19_999, 20_000]
  expect stations.map(station => target.judge(Load { micrograms: 7, moment: 7 * station }))
    == [:nose_heavy, :balanced, :balanced, :tail_heavy, :tail_heavy, :unstable]
}

test "more weight on the nose takes the plank through each verdict" {
  // It balances at 147.0, 133.6, 126.7 and 113.1 mm.
  noses = [
    item(:ballast, 2.0, 0), item(:ballast, 3.0, 0), item(:ballast, 3.6, 0), item(:ballast, 5.0, 0),
  ]
  expect noses.map(nose => verdict(Design { ..plank(), items: [nose] }))
    == [:unstable, :tail_heavy, :balanced, :nose_heavy]
}

test "a tail doesn't hide the instability that a canard brings" {
  painted = sketch([
    Patch { part: :tail, from: at(0, 0), to: at(3, 7) },
    Patch { part: :wing, from: at(23, 0), to: at(32, 20) },
    Patch { part: :tail, from: at(49, 0), to: at(52, 7) },
    Patch { ..plank_body, to: at(52, 0) },
  ])

  // It balances at 244 mm, which would suit the wing alone. The neutral point is at 233 mm.
  expect verdict(Design { ..painted, items: [item(:ballast, 1.1, 0)] }) == :unstable
}

test "a tail that's painted as wing doesn't make the glider seem stable" {
  // It balances at 147 mm, and the plank's neutral point is at 139 mm.
  painted = sketch([plank_wing, Patch { ..plank_tail, part: :wing }, plank_body])
  expect verdict(Design { ..painted, items: [item(:ballast, 2.0, 0)] }) == :unstable
}

test "elevons that are painted as tail don't make a flying wing seem stable" {
  painted = sketch([
    Patch { part: :wing, from: at(10, 0), to: at(14, 40) },
    Patch { part: :tail, from: at(15, 0), to: at(17, 40) },
  ])

  // It's one sheet with a chord of 80 mm, which is neutral just ahead of 120 mm. It balances at 121
  // mm.
  expect verdict(Design { ..painted, items: [item(:ballast, 9.0, 10)] }) == :unstable
}

test "the neutral point follows the outline, whichever of it is painted as wing or tail" (
  patches: List<Patch>,
) {
  frame = sketch([plank_tail] + patches + [plank_wing]).airframe
  var all_wing = Airframe { ..frame, tail: Layer() }
  all_wing.wing.paint_all(frame.tail.cells(), :thin_foam)
  margin = Design {}.margin
  expect target_for(frame, margin)?.neutral == target_for(all_wing, margin)?.neutral
}

test "a surface close behind the wing doesn't make the glider seem stable" {
  painted = sketch([
    Patch { part: :wing, from: at(10, 0), to: at(14, 40) },
    Patch { part: :tail, from: at(16, 0), to: at(18, 40) },
  ])

  // It balances at 125 mm. With its gap filled in, it would be neutral at 122.5 mm.
  expect verdict(Design { ..painted, items: [item(:ballast, 7.4, 10)] }) == :unstable
}

// Any straight wing of up to 61 by 6 cells, at least four times as wide as it's long, with a tail
// or a canard that's no larger. That may be anywhere, even touching the wing or under it.
type WingChord = Int where 3 <= it <= 6
type Offset = Int where -12 <= it <= 12

test "a straight wing and its tail are put within 3% of a vortex lattice's neutral point" (
  chord: WingChord,
  tail_chord: u8,
  reach: u8,
  tail_reach: u8,
  offset: Offset,
) {
  tip = 30 - Int(reach) % (31 - 2 * chord)
  tail_front = 25 + offset
  tail_back = tail_front + chord - 1 - Int(tail_chord) % chord
  frame = sketch([
    Patch { part: :wing, from: at(25, 0), to: at(24 + chord, tip) },
    Patch { part: :tail, from: at(tail_front, 0), to: at(tail_back, tip - Int(tail_reach) % tip) },
  ]).airframe

  expect_near_lattice(frame)
}

test "lightening holes in the wing don't make the glider nose-heavy" {
  holes = [3, 8, 13].map(column => Patch {
    part: :wing,
    sheet: none,
    from: at(13, column),
    to: at(15, column + 2),
  })

  frame = sketch([plank_wing, plank_tail] + holes).airframe
  target = target_for(frame, Design {}.margin) else panic("it has a wing")
  expect target.margin_at(lattice_neutral(frame.cells())).round() == 0.0
}

// Both are in millimeters from the mat's top.
fn balance_and_neutral(design: Design) -> (F64, F64) {
  target = target_for(design.airframe, design.margin) else panic("it has a wing")
  center = weigh(design).center() else panic("it has weight")
  ((center / 100.0).round(), F64(target.neutral) / 100.0)
}

fn flying_wing(wing: [Patch], body_end: grid.Row, ballast: items.Grams) -> Design {
  Design {
    ..sketch(wing + [Patch { ..plank_body, to: at(body_end, 0) }]),
    items: [item(:ballast, ballast, 0)],
    margin: Margin { low: 4, high: 9 },
  }
}

test "a square wing that balances behind the lattice's neutral point is unstable" {
  design = flying_wing([Patch { part: :wing, from: at(10, 0), to: at(30, 10) }], 30, 2.5)
  (center, neutral) = balance_and_neutral(design)
  expect center == 143.0 and 129.0 <= neutral <= 142.0
  expect verdict(design) == :unstable
}

test "a swept wing that balances behind the lattice's neutral point isn't balanced" {
  strips = List.filled_by(31, column => {
    front = 10 + 2 * column / 3
    Patch { part: :wing, from: at(front, column), to: at(front + 9, column) }
  })

  design = flying_wing(strips, 19, 0.5)
  (center, neutral) = balance_and_neutral(design)
  expect center == 218.0 and 214.0 <= neutral <= 220.0
  expect verdict(design) != :balanced
}

test "large holes in the wing don't make a stable glider seem unstable" {
  holes = [2, 10].map(column => Patch {
    part: :wing,
    sheet: none,
    from: at(12, column),
    to: at(17, column + 5),
  })

  painted = sketch([plank_wing, plank_tail, plank_body] + holes)
  design = Design { ..painted, items: [item(:ballast, 1.3, 0)] }
  (center, neutral) = balance_and_neutral(design)
  expect center == 160.0 and 167.0 <= neutral <= 171.0
  expect verdict(design) != :unstable
  expect 136.0 <= balance_and_neutral(plank()).1 <= 142.0
}

// A panel with straight edges. It may be stubby, tapered to a point, or swept either way.
data Panel { front: Int, root: Int, tip: Int, sweep: Int, reach: Int }
  where 0 <= front <= 50
    and 1 <= root <= 20
    and 1 <= tip <= 12
    and -20 <= sweep <= 20
    and 1 <= reach <= 24

// Any of it that's off the mat is squeezed onto the first or last row.
fn Panel.patches(self, part: Part) -> List<Patch> {
  List.filled_by(@reach + 1, column => {
    front = @front + @sweep * column / @reach
    back = front + @root - 1 + (@tip - @root) * column / @reach
    Patch { part, from: grid.nearest_cell(front, column), to: grid.nearest_cell(back, column) }
  })
}

// A hole, a slot or a notch, placed from the front of the wing's root.
data Cutout { back: Int, out: Int, length: Int, width: Int }
  where 0 <= back <= 15 and 0 <= out <= 20 and 0 <= length <= 8 and 0 <= width <= 20

type Others = List<(Panel, Bool)> where it.size <= 2
type Cutouts = List<Cutout> where it.size <= 4

fn expect_near_lattice(frame: Airframe) {
  target = target_for(frame, Design {}.margin) else return
  expect target.margin_at(lattice_neutral(lifting_cells(frame))).abs() <= 3.0
  expect not lift.neutral_point(frame).is_rough
}

test "any wing's neutral point is within 3% of its chord of the lattice's, either way" (
  wing: Panel,
  others: Others,
  cutouts: Cutouts,
) {
  var patches = wing.patches(:wing) + [plank_body]
  for (other, is_wing) in others {
    patches += other.patches(if is_wing { :wing } else { :tail })
  }

  for cutout in cutouts {
    from = grid.nearest_cell(wing.front + cutout.back, cutout.out)
    to = grid.nearest_cell(from.row + cutout.length, from.column + cutout.width)
    patches.push(Patch { part: :wing, sheet: none, from, to })
  }

  expect_near_lattice(sketch(patches).airframe)
}

type Blots = List<(Cell, u8, Bool)> where it.size <= 30

test "so is that of blots of wing and tail anywhere on the mat" (blots: Blots) {
  var frame = Airframe {}
  for (cell, size, is_wing) in blots {
    part: Part = if is_wing { :wing } else { :tail }
    frame.layer(part).paint_all(shapes.dab(cell, Int(size) % 3), :thin_foam)
  }

  expect_near_lattice(frame)
}
