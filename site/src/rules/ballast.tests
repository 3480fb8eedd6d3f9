import ./airframe { CellSize }
import ./design { Margin }
import ./sketches {
  Patch, at, booms, item, light_twin_boom_plank, plank, plank_body, plank_tail, plank_wing,
  plank_with, sketch,
}
import ./weigh_in { BuiltGrams, with_weigh_in }

fn suggested(design: Design) -> List<Item>? { suggest(design, Estimate(design.airframe)) }

expect suggested(Design {}) is none

test "nose weight brings the plank to the middle of its range" {
  // 7.56 g × (184.6 − 127.2) mm ÷ (127.2 − 5) mm is 3.56 g.
  expect suggested(plank()) == some([item(:ballast, 3.6, 0)])
}

test "too much ballast is replaced, and isn't canceled with more" {
  design = Design { ..plank(), items: [item(:ballast, 50.0, 0)] }
  expect suggested(design) == some([item(:ballast, 3.6, 0)])
}

test "a glider that balances without its ballast needs none" {
  design = Design { ..plank(), items: [item(:ballast, 9.0, 30), item(:motor, 3.6, 0)] }
  expect suggested(design) == some([])
  expect with_ballast(design, []).items == [item(:motor, 3.6, 0)]
}

test "a heavy nose gets weight on the tail" {
  // 15.56 g × (127.2 − 92.3) mm ÷ (395 − 127.2) mm is 2.03 g.
  design = Design { ..plank(), items: [item(:battery, 8.0, 0)] }
  expect suggested(design) == some([item(:ballast, 2.0, 39)])
}

test "twin booms get a weight each, and none hangs in the air between them" {
  expect suggested(light_twin_boom_plank())
    == some([item(:ballast, 1.8, 0, column: -6), item(:ballast, 1.8, 0, column: 6)])
}

test "of pairs that weigh the same, the one nearest the center line is chosen" {
  wide_booms = Patch { ..booms(6, sheet: :thin_foam), to: at(39, 7) }
  expect suggested(plank_with(wide_booms))
    == some([item(:ballast, 1.8, 0, column: -6), item(:ballast, 1.8, 0, column: 6)])
}

test "nothing is suggested if the range is ahead of the whole model" {
  design = Design { ..sketch([plank_wing]), margin: Margin { low: 26, high: 30 } }
  expect suggested(design) is none
}

test "a nose that reaches only into the back of the range still takes ballast" {
  // The range is from −6.7 to 7.3 mm behind the leading edge, and a weight goes at 5 mm.
  design = Design { ..sketch([plank_wing]), margin: Margin { low: 16, high: 30 } }
  expect suggested(design) == some([item(:ballast, 187.6, 10)])
}

test "a cell is only given up on if no weight there would do" (
  patches: List<Patch>,
  margin: Margin,
  cell: Cell,
) {
  frame = sketch(patches).airframe
  target = target_for(frame, margin) else return
  bare = weigh(Design { airframe: frame })
  if target.holds(bare) or grams_needed(bare, target, cell) is not none { return }

  copies = if cell.column == 0 { 1 } else { 2 }
  for tenths in 1..=most_tenths {
    expect not target.holds(bare.plus(weight.load_at(cell.row, copies * tenths * 100_000)))
  }
}

test "a speck of a glider gets the weight that works, though another is nearer the ideal" {
  var design = sketch([
    Patch { part: :wing, from: at(1, 0), to: at(6, 3) },
    Patch { part: :body, from: at(0, 0), to: at(0, 0) },
  ])
  design.airframe.cell_mm = 5
  design.margin = Margin { low: 5, high: 10 }

  // The range is from 7.58 to 9.08 mm. It balances at 9.2 mm with 0.2 g, and at 7.64 mm with 0.3 g.
  expect suggested(design) == some([item(:ballast, 0.3, 0)])
}

test "ballast moves back a row if every weight on the nose would skip over a narrow range" {
  // The range is from 129.66 to 130.66 mm. On the nose, 2.5 g gives 130.76 and 2.6 g gives 129.62.
  design = Design { ..plank(), items: [item(:motor, 0.8, 1)], margin: Margin { low: 8, high: 9 } }
  expect suggested(design) == some([item(:ballast, 2.8, 1)])
}

// Tries every weight, alone on the center line or in a pair beside it, in each row that has a cell.
fn can_be_balanced(design: Design) -> Bool {
  target = target_for(design.airframe, design.margin) else return false
  bare = weigh(Design { ..design, items: design.items.filter(it => it.kind != :ballast) })
  for (row, is_centered) in Set.of(
    design.airframe.main_piece().cells().map(cell => (cell.row, cell.column == 0))
  ) {
    for tenths in 0..=10_000 {
      added = tenths * (if is_centered { 100_000 } else { 200_000 })
      (total, moment) = (bare.micrograms + added, bare.moment + added * (row * 1000 + 500))
      if target.front * total <= moment <= target.back * total { return true }
    }
  }

  false
}

type Gear = List<Item> where it.size <= 6

test "a suggestion is made just when trying every weight would find one" (
  base: u8,
  patches: List<Patch>,
  gear: Gear,
  margin: Margin,
  cell_mm: CellSize,
) {
  parts = [plank_wing, plank_tail, plank_body][..base % 4]
  var design = Design { ..sketch(parts + patches), items: gear, margin }
  design.airframe.cell_mm = cell_mm
  found = suggested(design)
  expect (found is not none) == can_be_balanced(design)
  if found is some(weights) { expect verdict(with_ballast(design, weights)) == :balanced }
}

type Reading = BuiltGrams where 3.7 <= it <= 500.0
type FromNose = Int where 5 <= it <= 400

test "a weighed glider gets a suggestion just when trying every weight would find one" (
  grams: Reading,
  from_nose: FromNose,
  later: Gear,
) {
  var design = with_weigh_in(sketches.trimmed_plank(), grams, from_nose) catch _ { return }
  design.items += later
  found = suggested(design)
  expect (found is not none) == can_be_balanced(design)
  if found is some(weights) { expect verdict(with_ballast(design, weights)) == :balanced }
}

type Light = Grams where it <= 50.0

test "the plank's ballast is the lightest, and within a tenth of a gram of the range's middle" (
  grams: Light,
  row: grid.Row,
  margin: Margin,
) {
  design = Design { ..plank(), items: [item(:motor, grams, row)], margin }
  if verdict(design) == :balanced { return }

  some([found]) = suggested(design) else panic("one weight on the body would do")
  target = target_for(design.airframe, margin) else panic("it has a wing")
  bare = weigh(design)
  expect found.cell.column == 0
  for end in [at(0, 0), at(39, 0)] {
    if grams_needed(bare, target, end) is some(there) { expect found.grams <= there }
  }

  middle = F64(target.front + target.back) / 2.0
  misses = [-1, 1].map(step => {
    load = bare.plus(weight.load_at(found.cell.row, (found.grams.units + step) * 100_000))
    F64(load.moment) / F64(load.micrograms) - middle
  })

  expect misses[0] * misses[1] <= 0.0
}

fn with_coin(design: Design, coin: Coin) -> List<Item>? { suggested(Design { ..design, coin }) }

test "the plank's 3.6 g becomes the closest whole number of coins, and the lighter of two" {
  expect with_coin(plank(), 1.2) == some([item(:ballast, 3.6, 0)])
  expect with_coin(plank(), 3.5) == some([item(:ballast, 3.5, 0)])
  expect with_coin(plank(), 1.9) == some([item(:ballast, 3.8, 0)])

  // 3.6 g is as far from 3.2 g as from 4.0 g, and a wide range takes both.
  expect with_coin(Design { ..plank(), margin: Margin { low: 4, high: 19 } }, 0.8)
    == some([item(:ballast, 3.2, 0)])
}

test "a count that's further off is taken if the closest would miss the range" {
  // The range is from 108.66 to 136.66 mm. 2.7 g gives 137.3 mm, and 5.4 g gives 109.8 mm.
  design = Design { ..plank(), margin: Margin { low: 2, high: 30 } }
  expect suggested(design) == some([item(:ballast, 4.0, 0)])
  expect with_coin(design, 2.7) == some([item(:ballast, 5.4, 0)])
}

test "coins move back if every count on the nose would skip over the range" {
  // The range is from 123.66 to 130.66 mm. On the nose, 3.2 g gives 131.2 and 4.0 g gives 122.5.
  expect with_coin(plank(), 0.8) == some([item(:ballast, 4.0, 1)])

  // 5 g gives 121.1 mm in row 2, and 125.0 mm in row 3.
  expect with_coin(plank(), 5.0) == some([item(:ballast, 5.0, 3)])
  expect with_coin(plank(), 50.0) == some([item(:ballast, 50.0, 11)])
}

test "nothing is suggested if every count on every cell would miss the range" {
  // The range is from 129.66 to 130.66 mm. In row 12, one coin gives 132.8 and two give 129.2.
  design = Design { ..plank(), margin: Margin { low: 8, high: 9 } }
  expect suggested(design) is some([_]) and with_coin(design, 50.0) is none
}

test "coins never add up to more than an item can weigh" {
  // 2182.56 g × (127.16 − 5.62) mm ÷ (395 − 127.16) mm is 990.4 g, and 21 coins are 1008 g.
  design = Design { ..plank(), items: List.filled(3, item(:motor, 725.0, 0)) }
  expect suggested(design) == some([item(:ballast, 990.4, 39)])
  expect with_coin(design, 48.0) == some([item(:ballast, 960.0, 39)])
}

// Weighs every count of coins on every cell, and ranks those that balance as README.md does.
fn slow_coins(design: Design, coin: Coin) -> List<Item>? {
  exact = (try suggested(design)).first() else return some([])
  target = try target_for(design.airframe, design.margin)
  bare = weigh(Design { ..design, items: design.items.filter(it => it.kind != :ballast) })
  wanted = exact.grams.units * (if exact.cell.column == 0 { 1 } else { 2 })
  var ranked = List<(List<Int>, Item)>()
  for cell in design.airframe.main_piece().cells().filter(cell => cell.column <= 0) {
    for count in 1..=10_000 / coin.units {
      tenths = count * coin.units * (if cell.column == 0 { 1 } else { 2 })
      if not target.holds(bare.plus(weight.load_at(cell.row, tenths * 100_000))) { continue }
      moved = if cell == exact.cell { 0 } else { 1 }
      (rows, columns) = (cell.row - exact.cell.row, cell.column - exact.cell.column)
      rank: List<Int> = [moved, (tenths - wanted).abs(), tenths, rows.abs(), columns.abs()]
      ranked.push((rank, Item { kind: :ballast, grams: Tenths.units(count * coin.units), cell }))
    }
  }

  best = (try ranked.min_by(it => it.0)).1
  if best.cell.column == 0 { [best] } else { [best, Item { ..best, cell: best.cell.mirrored() }] }
}

test "the coins are those that trying every count on every cell would choose" (
  boom: u8,
  grams: Light,
  row: grid.Row,
  margin: Margin,
  cell_mm: CellSize,
  coin: Coin,
) {
  var design = Design { ..plank_with(booms(Int(boom % 3) * 3)), margin }
  design.items = [item(:motor, grams, row)]
  design.airframe.cell_mm = cell_mm
  found = with_coin(design, coin)
  expect found == slow_coins(design, coin)
  if found is some(weights) { expect verdict(with_ballast(design, weights)) == :balanced }
}
