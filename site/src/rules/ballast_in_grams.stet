// Finds the lightest ballast that would do, to a tenth of a gram.
part of ballast

fn lightest(unballasted: Load, target: Target, piece: Airframe) -> List<Item>? {
  claim if unballasted.micrograms >= 0 { solves(result, unballasted, target, piece, none) }

  if is_balanced_by([], unballasted, target) { return some([]) }

  options = piece.cells().filter_map(cell => {
    Item { kind: :ballast, grams: try grams_needed(unballasted, target, cell), cell }
  })

  best = try options.min_by(cost)
  weights_at(best.cell, best.grams)
}

// The lightest ballast wins, and then the one nearest the center line. A pair is more trouble to
// fit, so it counts as three weights.
fn cost(option: Item) -> (Int, Int) {
  (tenths, out) = (option.grams.units, option.cell.column.abs())
  (if out == 0 { tenths } else { 3 * tenths }, out)
}

// What each weight at `cell` should weigh, if any weight there would do.
fn grams_needed(unballasted: Load, target: Target, cell: Cell) -> Grams? {
  claim if result is some(needed) {
    is_balanced_by(weights_at(cell, needed), unballasted, target)
  }

  claim if result is none and unballasted.micrograms >= 0 {
    every grams: Grams { not would_balance(unballasted, target, cell, grams) }
  }

  if ideal_tenths(unballasted, target, cell) is some(tenths) {
    ideal: Grams = Tenths.units(tenths.round().to_int_clamped(1, most_tenths))
    if is_balanced_by(weights_at(cell, ideal), unballasted, target) { return ideal }
  }

  // On a very light glider, the nearest tenth of a gram can miss the range where another doesn't.
  least = try least_grams(unballasted, target, cell)
  if is_balanced_by(weights_at(cell, least), unballasted, target) { least } else { none }
}

fn is_balanced_by(weights: [Item], unballasted: Load, target: Target) -> Bool {
  target.holds(unballasted.plus(weigh_items(weights)))
}

// The least weight that brings the balance as far as the range. If that overshoots, so would any
// more.
fn least_grams(unballasted: Load, target: Target, cell: Cell) -> Grams? {
  claim if unballasted.micrograms >= 0 {
    every grams: Grams {
      if would_balance(unballasted, target, cell, grams) {
        result is some(least) and would_balance(unballasted, target, cell, least)
      }
    }
  }

  station = grid.station_of(cell.row)
  (shortfall, arm) = if unballasted.moment > target.back * unballasted.micrograms {
    (unballasted.moment - target.back * unballasted.micrograms, target.back - station)
  } else {
    (target.front * unballasted.micrograms - unballasted.moment, station - target.front)
  }

  if shortfall <= 0 { return 0.1 }
  if arm <= 0 { return none }
  tenths = shortfall.ceil_div(arm * copies_at(cell) * micrograms_per_tenth)
  if tenths > most_tenths { return none }

  least: Grams = Tenths.units(tenths)
  prove every grams: Grams {
    if unballasted.micrograms >= 0 and would_balance(unballasted, target, cell, grams) {
      would_balance(unballasted, target, cell, least)
    }
  } by {
    spec each_tenth = if cell.column == 0 { 100_000 } else { 200_000 }

    // It reaches the near edge of the range.
    prove shortfall <= arm * each_tenth * tenths

    // And it's no heavier than a weight that stops short of the far one.
    prove tenths <= grams.units
    less_falls_short(
      unballasted.moment - target.back * unballasted.micrograms,
      station - target.back,
      tenths * each_tenth,
      grams.units * each_tenth,
    )
    less_falls_short(
      target.front * unballasted.micrograms - unballasted.moment,
      target.front - station,
      tenths * each_tenth,
      grams.units * each_tenth,
    )
  }

  least
}

// A weight can pull the balance no further than its own station. So this aims for the middle of as
// much of the range as it can reach, which is usually all of it.
fn ideal_tenths(unballasted: Load, target: Target, cell: Cell) -> F64? {
  (front, back) = (F64(target.front), F64(target.back))
  (center, station) = (try unballasted.center(), F64(grid.station_of(cell.row)))
  aim = (center.clamp(front, back) + station.clamp(front, back)) / 2.0
  if aim == station { return none }

  micrograms = F64(unballasted.micrograms) * (center - aim) / (aim - station)
  if micrograms <= 0.0 { return none }
  micrograms / F64(micrograms_per_tenth) / F64(copies_at(cell))
}
