import ./balance { target_for }
import ./design { Margin }
import ./lattice { lattice_neutral }
import ./samples { Sample }
import ./sketches { Patch, at, item, plank, plank_body, plank_tail, plank_wing, sketch }
import ./weigh_in { BuiltGrams, with_weigh_in }

fn raised_by(design: Design) -> List<Caution> { cautions_for(design, Estimate(design.airframe)) }

expect raised_by(Design {}) == []
expect Sample.all.all(sample => raised_by(sample.build()) == [])
expect raised_by(Design { ..plank(), items: [item(:servo, 3.7, 50)] }) == [:adrift]
expect raised_by(Design { ..plank(), items: [item(:servo, 3.7, 15, column: -2)] }) == [:lopsided]
expect raised_by(sketch([plank_wing, plank_tail])) == [:in_pieces]

expect raised_by(sketch([plank_wing, plank_body, Patch { ..plank_tail, part: :wing }]))
  == [:wing_behind_wing]

expect raised_by(sketch([plank_wing, Patch { ..plank_body, to: at(39, 2) }])) == [:wide_body]

test "one stray item is pointed out among others" {
  expect raised_by(Design { ..plank(), items: [item(:servo, 3.7, 15), item(:fin, 0.8, 40)] })
    == [:adrift]
}

test "a glider is lopsided once it balances over a millimeter to either side" {
  // 0.8 g × 10 mm ÷ 8.36 g is 0.96 mm, and 0.9 g × 10 mm ÷ 8.46 g is 1.06 mm.
  column = each(-1, 1)
  expect raised_by(Design { ..plank(), items: [item(:fin, 0.8, 15, column: column)] }) == []
  expect raised_by(Design { ..plank(), items: [item(:fin, 0.9, 15, column: column)] })
    == [:lopsided]
}

test "a small piece of body far ahead of the wing is pointed out" {
  // Painted as tail, the same plate would move the neutral point forward by 57% of the chord.
  wing = Patch { part: :wing, from: at(40, 0), to: at(49, 20) }
  plate = Patch { part: :body, from: at(0, 0), to: at(3, 7) }
  expect raised_by(sketch([wing, plate, Patch { ..plank_body, to: at(49, 0) }])) == [:wide_body]
}

test "a nose is pointed out once it would use up the least margin" {
  // The Kite's would move its neutral point by 3.8% of the chord.
  kite = Sample.twin_boom.build()
  expect raised_by(Design { ..kite, margin: Margin { low: 4, high: 15 } }) == []
  expect raised_by(Design { ..kite, margin: Margin { low: 3, high: 15 } }) == [:wide_body]
}

test "a weigh-in is odd once the bare airframe is under half or over twice its weight on paper" {
  // The wing weighs 8.2 g on paper, and its motor counts on neither side.
  var design = Design { ..sketch([plank_wing]), items: [item(:motor, 50.0, 15)] }
  design.stock.set(:thin_foam, 200)
  readings: List<BuiltGrams> = [54.0, 54.1, 66.4, 66.5]
  expect readings.map(grams => raised_by(with_weigh_in(design, grams, 55)))
    == [[:odd_weigh_in], [], [], [:odd_weigh_in]]
}

test "a lean is judged by the glider's real weight" {
  // 0.9 g × 10 mm ÷ 9.1 g is under a millimeter, though it's over on paper.
  design = Design { ..plank(), items: [item(:fin, 0.9, 15, column: 1)] }
  expect raised_by(with_weigh_in(design, 9.1, 180)) == []
}

type PlateRow = Int where 0 <= it < 30
type PlateLength = Int where 1 <= it <= 12
type PlateReach = Int where 0 <= it <= 8

test "unless its body is pointed out, a glider that's balanced at its mark is stable" (
  front: PlateRow,
  length: PlateLength,
  reach: PlateReach,
  has_tail: Bool,
) {
  design = sketch([
    Patch { part: :wing, from: at(30, 0), to: at(35, 15) },
    Patch {
      part: :tail,
      sheet: if has_tail { :thin_foam } else { none },
      from: at(50, 0),
      to: at(52, 5),
    },
    Patch { part: :body, from: at(front, 0), to: at(52, 0) },
    Patch { part: :body, from: at(front, 0), to: at(front + length - 1, reach) },
  ])
  if raised_by(design).has(:wide_body) { return }

  target = target_for(design.airframe, design.margin) else panic("it has a wing")
  expect F64(target.middle()) < lattice_neutral(design.airframe.cells())
}
