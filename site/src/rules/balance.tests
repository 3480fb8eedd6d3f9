import ./sketches { Patch, at, item, plank, plank_body, plank_tail, plank_wing, sketch }

expect verdict(Design {}) == :no_wing
expect verdict(sketch([plank_body, plank_tail])) == :no_wing
expect verdict(sketch([plank_wing])) == :unstable

expect target_for(plank().airframe, Margin { low: 8, high: 15 })
  == Target { front: 12_366, back: 13_066, neutral: 13_866, chord: 10_000 }

test "the range is the one that was chosen, for a wing of one cell or of the whole board" {
  margin = Margin { low: 2, high: 30 }
  speck = sketch([Patch { part: :wing, from: at(59, 40), to: at(59, 40) }])
  slab = sketch([Patch { part: :wing, from: at(0, 0), to: at(59, 40) }])
  expect target_for(speck.airframe, margin)
    == Target { front: 58_950, back: 59_230, neutral: 59_250, chord: 1000 }
  expect target_for(slab.airframe, margin)
    == Target { front: -6705, back: 10_095, neutral: 11_295, chord: 60_000 }
}

test "the range includes its ends, and the neutral point itself is unstable" {
  target = Target(20_000, 10_000, Margin { low: 5, high: 15 })
  stations = [18_499, 18_500, 19_500, 19_501, 19_999, 20_000]
  expect stations.map(station => target.judge(Load { micrograms: 7, moment: 7 * station }))
    == [:nose_heavy, :balanced, :balanced, :tail_heavy, :tail_heavy, :unstable]
}

test "more weight on the nose takes the plank through each verdict" {
  // It balances at 147.0, 133.6, 126.7 and 113.1 mm.
  noses = [
    item(:ballast, 2.0, 0), item(:ballast, 3.0, 0), item(:ballast, 3.6, 0), item(:ballast, 5.0, 0),
  ]
  expect noses.map(nose => verdict(Design { ..plank(), items: [nose] }))
    == [:unstable, :tail_heavy, :balanced, :nose_heavy]
}

test "a tail doesn't hide the instability that a canard brings" {
  painted = sketch([
    Patch { part: :tail, from: at(0, 0), to: at(3, 7) },
    Patch { part: :wing, from: at(23, 0), to: at(32, 20) },
    Patch { part: :tail, from: at(49, 0), to: at(52, 7) },
    Patch { ..plank_body, to: at(52, 0) },
  ])

  // It balances at 244 mm, which would suit the wing alone. The neutral point is at 233 mm.
  expect verdict(Design { ..painted, items: [item(:ballast, 1.1, 0)] }) == :unstable
}

test "a tail that's painted as wing doesn't make the glider seem stable" {
  // It balances at 147 mm, and the plank's neutral point is at 139 mm.
  painted = sketch([plank_wing, Patch { ..plank_tail, part: :wing }, plank_body])
  expect verdict(Design { ..painted, items: [item(:ballast, 2.0, 0)] }) == :unstable
}

test "elevons that are painted as tail don't make a flying wing seem stable" {
  painted = sketch([
    Patch { part: :wing, from: at(10, 0), to: at(14, 40) },
    Patch { part: :tail, from: at(15, 0), to: at(17, 40) },
  ])

  // It's one sheet with a chord of 80 mm, which is neutral just ahead of 120 mm. It balances at 121
  // mm.
  expect verdict(Design { ..painted, items: [item(:ballast, 9.0, 10)] }) == :unstable
}

test "a tail close behind the wing doesn't make the glider seem stable" {
  painted = sketch([
    Patch { part: :wing, from: at(10, 0), to: at(14, 40) },
    Patch { part: :tail, from: at(16, 0), to: at(18, 40) },
  ])

  // It balances at 125 mm. With its gap filled in, it would be neutral at 122.5 mm.
  expect verdict(Design { ..painted, items: [item(:ballast, 7.4, 10)] }) == :unstable
}
