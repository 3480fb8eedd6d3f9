import ./airframe { CellSize }
import ./design { Margin }
import ./sketches { booms, item, plank, plank_with }

fn with_coin(design: Design, coin: Coin) -> List<Item>? { suggested(Design { ..design, coin }) }

test "the plank's 3.6 g becomes the closest whole number of coins, and the lighter of two" {
  expect with_coin(plank(), 1.2) == some([item(:ballast, 3.6, 0)])
  expect with_coin(plank(), 3.5) == some([item(:ballast, 3.5, 0)])
  expect with_coin(plank(), 1.9) == some([item(:ballast, 3.8, 0)])

  // 3.6 g is as far from 3.2 g as from 4.0 g, and a wide range takes both.
  expect with_coin(Design { ..plank(), margin: Margin { low: 4, high: 19 } }, 0.8)
    == some([item(:ballast, 3.2, 0)])
}

test "a count that's further off is taken if the closest would miss the range" {
  // The range is from 108.66 to 136.66 mm. 2.7 g gives 137.3 mm, and 5.4 g gives 109.8 mm.
  design = Design { ..plank(), margin: Margin { low: 2, high: 30 } }
  expect suggested(design) == some([item(:ballast, 4.0, 0)])
  expect with_coin(design, 2.7) == some([item(:ballast, 5.4, 0)])
}

test "coins move back if every count on the nose would skip over the range" {
  // The range is from 123.66 to 130.66 mm. On the nose, 3.2 g gives 131.2 and 4.0 g gives 122.5.
  expect with_coin(plank(), 0.8) == some([item(:ballast, 4.0, 1)])

  // 5 g gives 121.1 mm in row 2, and 125.0 mm in row 3.
  expect with_coin(plank(), 5.0) == some([item(:ballast, 5.0, 3)])
  expect with_coin(plank(), 50.0) == some([item(:ballast, 50.0, 11)])
}

test "nothing is suggested if every count on every cell would miss the range" {
  // The range is from 129.66 to 130.66 mm. In row 12, one coin gives 132.8 and two give 129.2.
  design = Design { ..plank(), margin: Margin { low: 8, high: 9 } }
  expect suggested(design) is some([_]) and with_coin(design, 50.0) is none
}

test "coins never add up to more than an item can weigh" {
  // 2182.56 g × (127.16 − 5.62) mm ÷ (395 − 127.16) mm is 990.4 g, and 21 coins are 1008 g.
  design = Design { ..plank(), items: List.filled(3, item(:motor, 725.0, 0)) }
  expect suggested(design) == some([item(:ballast, 990.4, 39)])
  expect with_coin(design, 48.0) == some([item(:ballast, 960.0, 39)])
}

// Weighs every count of coins on every cell, and ranks those that balance as README.md does.
fn slow_coins(design: Design, coin: Coin) -> List<Item>? {
  exact = (try suggested(design)).first() else return some([])
  target = try target_for(design.airframe, design.margin)
  unballasted = weigh(Design { ..design, items: design.items.filter(it => it.kind != :ballast) })
  wanted = exact.grams.units * (if exact.cell.column == 0 { 1 } else { 2 })
  var ranked = List<(List<Int>, Item)>()
  for cell in design.airframe.main_piece().cells().filter(cell => cell.column <= 0) {
    for count in 1..=10_000 / coin.units {
      tenths = count * coin.units * (if cell.column == 0 { 1 } else { 2 })
      if not target.holds(unballasted.plus(weight.load_at(cell.row, tenths * 100_000))) { continue }
      moved = if cell == exact.cell { 0 } else { 1 }
      (rows, columns) = (cell.row - exact.cell.row, cell.column - exact.cell.column)
      rank: List<Int> = [moved, (tenths - wanted).abs(), tenths, rows.abs(), columns.abs()]
      ranked.push((rank, Item { kind: :ballast, grams: Tenths.units(count * coin.units), cell }))
    }
  }

  best = (try ranked.min_by(it => it.0)).1
  if best.cell.column == 0 { [best] } else { [best, Item { ..best, cell: best.cell.mirrored() }] }
}

test "the coins are those that trying every count on every cell would choose" (
  boom: u8,
  grams: Light,
  row: grid.Row,
  margin: Margin,
  cell_mm: CellSize,
  coin: Coin,
) {
  var design = Design { ..plank_with(booms(Int(boom % 3) * 3)), margin }
  design.items = [item(:motor, grams, row)]
  design.airframe.cell_mm = cell_mm
  found = with_coin(design, coin)
  expect found == slow_coins(design, coin)
  if found is some(weights) { expect verdict(with_ballast(design, weights)) == :balanced }
}
