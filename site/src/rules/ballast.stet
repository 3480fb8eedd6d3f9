// Works out the ballast that brings a glider's balance into its range. That takes the place of any
// ballast that it has, so it's never told to carry ballast at one end to cancel some at the other.
import ./airframe { Airframe }
import ./balance { Target, target_for, verdict }
import ./ballast_swap { equipment_of, with_ballast }
import ./coins { Coin, Counts }
import ./design { Design }
import ./estimate { Estimate }
import ./grid { Cell }
import ./items { Grams, Item, Tenths, micrograms_per_tenth, most_tenths }
import ./weight { Load, weigh, weigh_bare, weigh_items }

part ballast_in_coins, proofs/ballast

// Returns no weights if the glider balances without any, and none if no ballast would balance it.
// If it has a coin, only whole coins count as ballast.
pub fn suggest(design: Design, estimate: Estimate) -> List<Item>? {
  require estimate.is_for(design)
  claim if result is some(weights) {
    every item in weights { item.kind == :ballast and design.airframe.covers(item.cell) }
  }

  // None of it is on a loose piece.
  claim if result is some(weights) {
    every item in weights { design.airframe.main_piece().covers(item.cell) }
  }

  claim if result is some(weights) {
    if with_ballast(design, weights) returns weighted {
      if verdict(weighted) returns outcome { outcome == :balanced }
    }
  }

  // The new ballast is even from side to side. What it replaces may not have been.
  claim if result is some(weights) { weights.sum(it => it.grams.units * it.cell.column) == 0 }

  // A saved glider has room for a pair beyond its other items, and no more.
  claim if result is some(weights) { weights.size <= 2 }

  // With a coin, each weight is a whole number of them.
  claim if result is some(weights) {
    every item in weights { can_be_made(item.grams, design.coin) }
  }

  // It gives up only if the glider can't be balanced bare, or by one weight or a pair that can be
  // made, on any cell of its main piece.
  claim if result is none { is_unbalanced_with(design, []) }
  claim if result is none {
    every cell: Cell {
      every grams: Grams {
        if design.airframe.main_piece().covers(cell) and can_be_made(grams, design.coin) {
          is_unbalanced_with(design, weights_at(cell, grams))
        }
      }
    }
  }

  // A glider that's balanced without ballast is never told to carry any.
  claim if result is some([_, ..]) { is_unbalanced_with(design, []) }

  target = try estimate.target(design)
  bare = bare_load(design)
  weights = choose(bare, target, design.airframe.main_piece(), design.coin) else {
    prove every cell: Cell {
      every grams: Grams {
        if not would_balance(bare, target, cell, grams) {
          is_unbalanced_with(design, weights_at(cell, grams))
        }
      }
    } by {
      foresees_refusal(design, target, bare, cell, grams)
    }

    return none
  }

  proof foresees_verdict(design, weights, target, bare)
  weights
}

spec fn is_unbalanced_with(design: Design, weights: [Item]) -> Bool {
  if with_ballast(design, weights) returns weighted {
    if verdict(weighted) returns outcome { outcome != :balanced }
  }
}

spec fn can_be_made(grams: Grams, coin: Coin?) -> Bool {
  if coin is some(each) { grams.units % each.units == 0 }
}

fn bare_load(design: Design) -> Load {
  claim result.micrograms >= 0

  weigh_bare(design).plus(weigh_items(equipment_of(design)))
}

fn choose(bare: Load, target: Target, airframe: Airframe, coin: Coin?) -> List<Item>? {
  proved require bare.micrograms >= 0

  // With no coin, it's the weight that the search in grams finds.
  claim if coin is none { result == lightest(bare, target, airframe) }

  claim if result is some(weights) {
    balances_with(weights, bare, target) and weights.size <= 2 and every item in weights {
      item.kind == :ballast and airframe.covers(item.cell) and can_be_made(item.grams, coin)
    }
  }

  claim if result is some(weights) { weights.sum(it => it.grams.units * it.cell.column) == 0 }

  claim if result is none {
    not target.holds(bare) and every cell: Cell {
      every grams: Grams {
        not (airframe.covers(cell)
          and can_be_made(grams, coin)
          and would_balance(bare, target, cell, grams))
      }
    }
  }

  claim if target.holds(bare) { result == some([]) }

  weights = try lightest(bare, target, airframe)
  (some(each), some(exact)) = (coin, weights.first()) else return weights
  found = try in_coins(exact, each, bare, target, airframe)
  weights_at(found.cell, found.grams)
}

spec fn balances_with(weights: [Item], bare: Load, target: Target) -> Bool {
  total = bare.micrograms + weights.sum(item => item.micrograms())
  moment = bare.moment + weights.sum(item => item.micrograms() * grid.station_of(item.cell.row))
  total > 0 and target.front * total <= moment <= target.back * total
}

fn lightest(bare: Load, target: Target, airframe: Airframe) -> List<Item>? {
  claim if result is some(weights) {
    is_balanced_by(weights, bare, target)
      and every item in weights { item.kind == :ballast and airframe.covers(item.cell) }
  }

  claim if result is some(weights) { weights.sum(it => it.grams.units * it.cell.column) == 0 }

  claim if result is none and bare.micrograms >= 0 {
    not target.holds(bare) and every cell: Cell {
      every grams: Grams {
        not (airframe.covers(cell) and would_balance(bare, target, cell, grams))
      }
    }
  }

  claim if target.holds(bare) { result == some([]) }

  if is_balanced_by([], bare, target) { return some([]) }

  spots = airframe.cells()
  cell = try spots.min_by(spot => cost(spot, grams_needed(bare, target, spot)))
  weights_at(cell, try grams_needed(bare, target, cell))
}

fn is_balanced_by(weights: [Item], bare: Load, target: Target) -> Bool {
  target.holds(bare.plus(weigh_items(weights)))
}

// Off the center line, ballast goes on in pairs.
fn copies_at(cell: Cell) -> Int {
  if cell.column == 0 { 1 } else { 2 }
}

fn weights_at(cell: Cell, grams: Grams) -> List<Item> {
  claim result.map(it => it.cell.column)
    == if cell.column == 0 { [0] } else { [cell.column, -cell.column] }
  claim every it in result {
    it.kind == :ballast and it.grams == grams and it.cell.row == cell.row
  }

  item = Item { kind: :ballast, grams, cell }
  if cell.column == 0 { [item] } else { [item, Item { ..item, cell: cell.mirrored() }] }
}

// The lightest ballast wins, and then the one nearest the center line. A pair is more trouble to
// fit, so it counts as three weights.
fn cost(cell: Cell, needed: Grams?) -> (Int, Int) {
  grams = needed else return (3 * most_tenths + 1, 0)
  (if cell.column == 0 { grams.units } else { 3 * grams.units }, cell.column.abs())
}

// What each weight at `cell` should weigh, if any weight there would do.
fn grams_needed(bare: Load, target: Target, cell: Cell) -> Grams? {
  claim if result is some(needed) { is_balanced_by(weights_at(cell, needed), bare, target) }
  claim if result is none and bare.micrograms >= 0 {
    every grams: Grams { not would_balance(bare, target, cell, grams) }
  }

  if ideal_tenths(bare, target, cell) is some(tenths) {
    ideal: Grams = Tenths.units(tenths.round().to_int_clamped(1, most_tenths))
    if is_balanced_by(weights_at(cell, ideal), bare, target) { return ideal }
  }

  // On a very light glider, the nearest tenth of a gram can miss the range where another doesn't.
  least = try least_grams(bare, target, cell)
  if is_balanced_by(weights_at(cell, least), bare, target) { least } else { none }
}

// The least weight that brings the balance as far as the range. If that overshoots, so would any
// more.
fn least_grams(bare: Load, target: Target, cell: Cell) -> Grams? {
  claim if bare.micrograms >= 0 {
    every grams: Grams {
      if would_balance(bare, target, cell, grams) {
        result is some(least) and would_balance(bare, target, cell, least)
      }
    }
  }

  station = grid.station_of(cell.row)
  (shortfall, arm) = if bare.moment > target.back * bare.micrograms {
    (bare.moment - target.back * bare.micrograms, target.back - station)
  } else {
    (target.front * bare.micrograms - bare.moment, station - target.front)
  }

  if shortfall <= 0 { return 0.1 }
  if arm <= 0 { return none }
  tenths = shortfall.ceil_div(arm * copies_at(cell) * micrograms_per_tenth)
  if tenths > most_tenths { return none }

  least: Grams = Tenths.units(tenths)
  prove every grams: Grams {
    if bare.micrograms >= 0 and would_balance(bare, target, cell, grams) {
      would_balance(bare, target, cell, least)
    }
  } by {
    spec each_tenth = if cell.column == 0 { 100_000 } else { 200_000 }
    prove shortfall <= arm * each_tenth * tenths

    // It reaches the near edge, and is no heavier than a weight that stops short of the far one.
    prove tenths <= grams.units
    less_falls_short(
      bare.moment - target.back * bare.micrograms,
      station - target.back,
      tenths * each_tenth,
      grams.units * each_tenth,
    )
    less_falls_short(
      target.front * bare.micrograms - bare.moment,
      target.front - station,
      tenths * each_tenth,
      grams.units * each_tenth,
    )
  }

  least
}

// Whether `grams` at `cell`, and as much at its mirror image, would put the balance in the range.
spec fn would_balance(bare: Load, target: Target, cell: Cell, grams: Grams) -> Bool {
  added = grams.units * (if cell.column == 0 { 100_000 } else { 200_000 })
  total = bare.micrograms + added
  target.front * total <= bare.moment + added * (cell.row * 1000 + 500) <= target.back * total
}

// A weight can pull the balance no further than its own station. So this aims for the middle of as
// much of the range as it can reach, which is usually all of it.
fn ideal_tenths(bare: Load, target: Target, cell: Cell) -> F64? {
  (front, back) = (F64(target.front), F64(target.back))
  (center, station) = (try bare.center(), F64(grid.station_of(cell.row)))
  aim = (center.clamp(front, back) + station.clamp(front, back)) / 2.0
  if aim == station { return none }

  micrograms = F64(bare.micrograms) * (center - aim) / (aim - station)
  if micrograms <= 0.0 { return none }
  micrograms / F64(micrograms_per_tenth) / F64(copies_at(cell))
}
