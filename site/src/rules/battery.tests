import ./sketches {
  Patch, at, item, light_twin_boom_plank, plank, plank_body, plank_tail, plank_wing, sketch,
}

fn suggested(design: Design) -> Move? { suggest(design, Estimate(design.airframe)) }

expect suggested(plank()) is none
expect suggested(Design { ..plank(), items: [item(:motor, 8.0, 20)] }) is none

test "the battery slides to where it balances the plank" {
  // It has to be 7.56 g × (184.6 − 127.2) mm ÷ 8 g ahead of 127.2 mm, which is at 72.9 mm.
  design = Design { ..plank(), items: [item(:battery, 8.0, each(0, 20))] }
  expect suggested(design) == Move { index: 0, to: at(7, 0) }
}

test "a battery that's off the model is brought onto it" {
  design = Design { ..plank(), items: [item(:battery, 8.0, 50, column: -9)] }
  expect suggested(design) == Move { index: 0, to: at(7, 0) }
}

test "a battery that's too light isn't moved, but a heavier one is" {
  light = item(:battery, 1.0, 12)
  expect suggested(Design { ..plank(), items: [light] }) is none
  expect suggested(Design { ..plank(), items: [light, item(:battery, 8.0, 20)] })?.index == 1
}

test "a battery isn't sent out onto one of two booms" {
  design = Design { ..light_twin_boom_plank(), items: [item(:battery, 8.0, 15)] }
  expect suggested(design) is none
}

test "a battery on a boom stays on its own side" {
  side = each(-6, 6)
  design = Design { ..light_twin_boom_plank(), items: [item(:battery, 8.0, 30, column: side)] }

  // It has to be 7.56 g × (184.6 − 127.2) mm ÷ 8 g ahead of 127.2 mm, as on the plank.
  expect suggested(design) == Move { index: 0, to: at(7, side) }
}

test "a battery that's level with its twin isn't brought in to the center line" {
  // One on the nose would balance the plank, and leave the other 30 mm out.
  twins = [item(:battery, 8.0, 15, column: -3), item(:battery, 8.0, 15, column: 3)]
  expect suggested(Design { ..plank(), items: twins }) is none
}

test "a battery comes in as far as leaves the glider no more lopsided" {
  // The servo leans it 16 g cm to the left, and the battery 24 or 32 to the right.
  (column, to) = each((3, none), (4, some(at(6, 0))))
  gear = [item(:servo, 4.0, 14, column: -4), item(:battery, 8.0, 15, column: column)]
  expect suggested(Design { ..plank(), items: gear })?.to == to
}

test "a suggested move balances the glider" (patches: List<Patch>, items: List<Item>) {
  painted = sketch([plank_wing, plank_tail, plank_body] + patches)
  design = Design { ..painted, items: items + [item(:battery, 90.0, 30)] }
  if suggested(design) is some(move) { expect verdict(with_move(design, move)) == :balanced }
}
