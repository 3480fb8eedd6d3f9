part of ballast

// What a search owes `suggest`. It's the same promise, in terms of the load and the target.
spec fn solves(
  answer: List<Item>?,
  unballasted: Load,
  target: Target,
  piece: Airframe,
  coin: Coin?,
) -> Bool {
  match answer {
    some(weights) => balances_with(weights, unballasted, target)
      and weights.size <= (if target.holds(unballasted) { 0 } else { 2 })
      and weights.sum(it => it.grams.units * it.cell.column) == 0
      and every item in weights {
        item.kind == :ballast and piece.covers(item.cell) and can_be_made(item.grams, coin)
      }
    none => not target.holds(unballasted) and fits_nowhere(piece, coin, unballasted, target)
  }
}

spec fn fits_nowhere(piece: Airframe, coin: Coin?, unballasted: Load, target: Target) -> Bool {
  every cell: Cell {
    every grams: Grams {
      not (piece.covers(cell) and fits(cell, grams, coin, unballasted, target))
    }
  }
}

spec fn balances_with(weights: [Item], unballasted: Load, target: Target) -> Bool {
  total = unballasted.micrograms + weights.sum(item => item.micrograms())
  moment =
    unballasted.moment + weights.sum(item => item.micrograms() * grid.station_of(item.cell.row))
  total > 0 and target.front * total <= moment <= target.back * total
}

// Whether `grams` at `cell`, and as much at its mirror image, would put the balance in the range.
spec fn would_balance(unballasted: Load, target: Target, cell: Cell, grams: Grams) -> Bool {
  added = grams.units * (if cell.column == 0 { 100_000 } else { 200_000 })
  total = unballasted.micrograms + added
  target.front * total
    <= unballasted.moment + added * (cell.row * 1000 + 500)
    <= target.back * total
}

spec fn fits(cell: Cell, grams: Grams, coin: Coin?, unballasted: Load, target: Target) -> Bool {
  can_be_made(grams, coin) and would_balance(unballasted, target, cell, grams)
}

// Weighing the glider again with the weights on gives the load that the search judged, and the same
// target.
proof fn foresees_verdict(design: Design, weights: [Item], target: Target, unballasted: Load) {
  require target_for(design.airframe, design.margin) == target
    and weigh_unballasted(design) == unballasted

  total = unballasted.micrograms + weights.sum(item => item.micrograms())
  moment =
    unballasted.moment + weights.sum(item => item.micrograms() * grid.station_of(item.cell.row))
  claim if with_ballast(design, weights) returns weighted {
    if verdict(weighted) returns outcome {
      (outcome == :balanced)
        == (total > 0 and target.front * total <= moment <= target.back * total)
    }
  }

  prove if with_ballast(design, weights) returns weighted {
    weighted.airframe == design.airframe and weighted.margin == design.margin
  }

  prove if with_ballast(design, weights) returns weighted {
    if weigh(weighted) returns load { load.micrograms == total and load.moment == moment }
  }

  prove if with_ballast(design, weights) returns weighted {
    target_for(weighted.airframe, weighted.margin) == target
  }
}

proof fn foresees_refusal(
  design: Design,
  target: Target,
  unballasted: Load,
  cell: Cell,
  grams: Grams,
) {
  require target_for(design.airframe, design.margin) == target
    and weigh_unballasted(design) == unballasted
  claim would_balance(unballasted, target, cell, grams)
    or is_unbalanced_with(design, weights_at(cell, grams))

  weights = weights_at(cell, grams)
  added = grams.units * copies_at(cell) * 100_000
  prove weights.sum(item => item.micrograms()) == added
  prove weights.sum(item => item.micrograms() * grid.station_of(item.cell.row))
    == added * (cell.row * 1000 + 500)
  foresees_verdict(design, weights, target, unballasted)
}

// If the balance starts short of an edge of the range, and more weight doesn't take it past, nor
// does less.
proof fn less_falls_short(start: Int, arm: Int, less: Int, more: Int) {
  claim if start <= 0 and 0 <= less <= more and start + more * arm <= 0 { start + less * arm <= 0 }
}

// Each coin moves the moment a fixed step toward or away from each edge of the range.
spec fn count_fits(count: Int, cell: Cell, coin: Coin, unballasted: Load, target: Target) -> Bool {
  added = coin.units * copies_at(cell) * 100_000
  station = cell.row * 1000 + 500
  1 <= count <= 10_000 / coin.units
    and unballasted.moment
        - target.front * unballasted.micrograms
        + count * (added * (station - target.front))
      >= 0
    and target.back * unballasted.micrograms
        - unballasted.moment
        + count * (added * (target.back - station))
      >= 0
}

// So whole coins balance the glider just when their count is within those bounds.
proof fn fits_by_count(
  count: Int,
  cell: Cell,
  grams: Grams,
  coin: Coin,
  unballasted: Load,
  target: Target,
) {
  claim if grams.units == count * coin.units {
    fits(cell, grams, coin, unballasted, target)
      == count_fits(count, cell, coin, unballasted, target)
  }
}
