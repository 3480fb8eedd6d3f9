import ./design { Margin }
import ./sketches { Patch, at, item, plank, plank_tail, plank_wing, sketch }

expect suggest(Design {}) is none

test "nose weight brings the plank to the middle of its range" {
  // 7.56 g × (184.6 − 123.8) mm ÷ (123.8 − 5) mm is 3.87 g.
  expect suggest(plank()) == some([item(:ballast, 3.9, 0)])
}

test "too much ballast is replaced, and isn't canceled with more" {
  design = Design { ..plank(), items: [item(:ballast, 50.0, 0)] }
  expect suggest(design) == some([item(:ballast, 3.9, 0)])
}

test "a glider that balances without its ballast needs none" {
  design = Design { ..plank(), items: [item(:ballast, 9.0, 30), item(:motor, 4.0, 0)] }
  expect suggest(design) == some([])
  expect with_ballast(design, []).items == [item(:motor, 4.0, 0)]
}

test "a heavy nose gets weight on the tail" {
  // 15.56 g × (123.8 − 92.3) mm ÷ (395 − 123.8) mm is 1.81 g.
  design = Design { ..plank(), items: [item(:battery, 8.0, 0)] }
  expect suggest(design) == some([item(:ballast, 1.8, 39)])
}

test "twin booms get a weight each, and none hangs in the air between them" {
  booms = Patch { part: :body, sheet: :thin_balsa, from: at(0, 6), to: at(39, 6) }
  expect suggest(sketch([plank_wing, plank_tail, booms]))
    == some([item(:ballast, 1.9, 0, column: -6), item(:ballast, 1.9, 0, column: 6)])
}

test "nothing is suggested if the range is ahead of the whole model" {
  design = Design { ..sketch([plank_wing]), margin: Margin { low: 26, high: 30 } }
  expect suggest(design) is none
}

test "a nose that reaches only into the back of the range still takes ballast" {
  // The range is from −5 to 7 mm behind the leading edge, and a weight goes at 5 mm.
  design = Design { ..sketch([plank_wing]), margin: Margin { low: 18, high: 30 } }
  expect suggest(design) == some([item(:ballast, 216.5, 10)])
}

test "a cell is only given up on if no weight there would do" (
  patches: List<Patch>,
  margin: Margin,
  cell: Cell,
) {
  frame = sketch(patches).airframe
  target = target_for(frame, margin) else return
  bare = weigh_airframe(frame)
  if target.holds(bare) or grams_needed(bare, target, cell) is not none { return }

  copies = if cell.column == 0 { 1 } else { 2 }
  for tenths in 1..=most_tenths {
    expect not target.holds(bare.plus(weight.load_at(cell.row, copies * tenths * 100_000)))
  }
}
