import ./airframe { CellSize }
import ./design { Margin }
import ./sketches {
  Patch, at, booms, item, light_twin_boom_plank, plank, plank_body, plank_tail, plank_wing,
  plank_with, sketch,
}
import ./weigh_in { BuiltGrams, with_weigh_in }

fn suggested(design: Design) -> List<Item>? { suggest(design, Estimate(design.airframe)) }

expect suggested(Design {}) is none

test "nose weight brings the plank to the middle of its range" {
  // 7.56 g × (184.6 − 127.2) mm ÷ (127.2 − 5) mm is 3.56 g.
  expect suggested(plank()) == some([item(:ballast, 3.6, 0)])
}

test "too much ballast is replaced, and isn't canceled with more" {
  design = Design { ..plank(), items: [item(:ballast, 50.0, 0)] }
  expect suggested(design) == some([item(:ballast, 3.6, 0)])
}

test "a glider that balances without its ballast needs none" {
  design = Design { ..plank(), items: [item(:ballast, 9.0, 30), item(:motor, 3.6, 0)] }
  expect suggested(design) == some([])
  expect with_ballast(design, []).items == [item(:motor, 3.6, 0)]
}

test "a heavy nose gets weight on the tail" {
  // 15.56 g × (127.2 − 92.3) mm ÷ (395 − 127.2) mm is 2.03 g.
  design = Design { ..plank(), items: [item(:battery, 8.0, 0)] }
  expect suggested(design) == some([item(:ballast, 2.0, 39)])
}

test "twin booms get a weight each, and none hangs in the air between them" {
  expect suggested(light_twin_boom_plank())
    == some([item(:ballast, 1.8, 0, column: -6), item(:ballast, 1.8, 0, column: 6)])
}

test "of pairs that weigh the same, the one nearest the center line is chosen" {
  wide_booms = Patch { ..booms(6, sheet: :thin_foam), to: at(39, 7) }
  expect suggested(plank_with(wide_booms))
    == some([item(:ballast, 1.8, 0, column: -6), item(:ballast, 1.8, 0, column: 6)])
}

test "nothing is suggested if the range is ahead of the whole model" {
  design = Design { ..sketch([plank_wing]), margin: Margin { low: 26, high: 30 } }
  expect suggested(design) is none
}

test "a nose that reaches only into the back of the range still takes ballast" {
  // The range is from −6.7 to 7.3 mm behind the leading edge, and a weight goes at 5 mm.
  design = Design { ..sketch([plank_wing]), margin: Margin { low: 16, high: 30 } }
  expect suggested(design) == some([item(:ballast, 187.6, 10)])
}

test "a cell is only given up on if no weight there would do" (
  patches: List<Patch>,
  margin: Margin,
  cell: Cell,
) {
  frame = sketch(patches).airframe
  target = target_for(frame, margin) else return
  unballasted = weigh(Design { airframe: frame })
  if target.holds(unballasted) or grams_needed(unballasted, target, cell) is not none { return }

  copies = if cell.column == 0 { 1 } else { 2 }
  for tenths in 1..=most_tenths {
    expect not target.holds(unballasted.plus(weight.load_at(cell.row, copies * tenths * 100_000)))
  }
}

test "a speck of a glider gets the weight that works, though another is nearer the ideal" {
  var design = sketch([
    Patch { part: :wing, from: at(1, 0), to: at(6, 3) },
    Patch { part: :body, from: at(0, 0), to: at(0, 0) },
  ])
  design.airframe.cell_mm = 5
  design.margin = Margin { low: 5, high: 10 }

  // The range is from 7.58 to 9.08 mm. It balances at 9.2 mm with 0.2 g, and at 7.64 mm with 0.3 g.
  expect suggested(design) == some([item(:ballast, 0.3, 0)])
}

test "ballast moves back a row if every weight on the nose would skip over a narrow range" {
  // The range is from 129.66 to 130.66 mm. On the nose, 2.5 g gives 130.76 and 2.6 g gives 129.62.
  design = Design { ..plank(), items: [item(:motor, 0.8, 1)], margin: Margin { low: 8, high: 9 } }
  expect suggested(design) == some([item(:ballast, 2.8, 1)])
}

// Tries every weight, alone on the center line or in a pair beside it, in each row that has a cell.
fn can_be_balanced(design: Design) -> Bool {
  target = target_for(design.airframe, design.margin) else return false
  unballasted = weigh(Design { ..design, items: design.items.filter(it => it.kind != :ballast) })
  for (row, is_centered) in Set.of(
    design.airframe.main_piece().cells().map(cell => (cell.row, cell.column == 0))
  ) {
    for tenths in 0..=10_000 {
      added = tenths * (if is_centered { 100_000 } else { 200_000 })
      (total, moment) =
        (unballasted.micrograms + added, unballasted.moment + added * (row * 1000 + 500))
      if target.front * total <= moment <= target.back * total { return true }
    }
  }

  false
}

type Gear = List<Item> where it.size <= 6

test "a suggestion is made just when trying every weight would find one" (
  base: u8,
  patches: List<Patch>,
  gear: Gear,
  margin: Margin,
  cell_mm: CellSize,
) {
  parts = [plank_wing, plank_tail, plank_body][..base % 4]
  var design = Design { ..sketch(parts + patches), items: gear, margin }
  design.airframe.cell_mm = cell_mm
  found = suggested(design)
  expect (found is not none) == can_be_balanced(design)
  if found is some(weights) { expect verdict(with_ballast(design, weights)) == :balanced }
}

type Reading = BuiltGrams where 3.7 <= it <= 500.0
type FromNose = Int where 5 <= it <= 400

test "a weighed glider gets a suggestion just when trying every weight would find one" (
  grams: Reading,
  from_nose: FromNose,
  later: Gear,
) {
  var design = with_weigh_in(sketches.trimmed_plank(), grams, from_nose) catch _ { return }
  design.items += later
  found = suggested(design)
  expect (found is not none) == can_be_balanced(design)
  if found is some(weights) { expect verdict(with_ballast(design, weights)) == :balanced }
}

type Light = Grams where it <= 50.0

test "the plank's ballast is the lightest, and within a tenth of a gram of the range's middle" (
  grams: Light,
  row: grid.Row,
  margin: Margin,
) {
  design = Design { ..plank(), items: [item(:motor, grams, row)], margin }
  if verdict(design) == :balanced { return }

  some([found]) = suggested(design) else panic("one weight on the body would do")
  target = target_for(design.airframe, margin) else panic("it has a wing")
  unballasted = weigh(design)
  expect found.cell.column == 0
  for end in [at(0, 0), at(39, 0)] {
    if grams_needed(unballasted, target, end) is some(there) { expect found.grams <= there }
  }

  middle = F64(target.front + target.back) / 2.0
  misses = [-1, 1].map(step => {
    load = unballasted.plus(weight.load_at(found.cell.row, (found.grams.units + step) * 100_000))
    F64(load.moment) / F64(load.micrograms) - middle
  })

  expect misses[0] * misses[1] <= 0.0
}
