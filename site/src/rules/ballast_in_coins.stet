// Turns a suggestion in grams into whole coins.
part of ballast

// The whole coins that are most like `exact`, of those that balance the glider. Rounding alone
// could miss the range. So if no count would do in its place, they go where some count would.
fn in_coins(exact: Item, coin: Coin, unballasted: Load, target: Target, piece: Airframe) -> Item? {
  proved require unballasted.micrograms >= 0 and piece.covers(exact.cell)
  claim if result is some(found) {
    piece.covers(found.cell) and fits(found.cell, found.grams, coin, unballasted, target)
  }

  // If any coins would do in its place, they stay there, and none that would do are closer.
  claim every grams: Grams {
    if fits(exact.cell, grams, coin, unballasted, target) {
      result is some(found)
        and found.cell == exact.cell
        and coins.is_as_close(found.grams.units, grams.units, exact.grams.units)
    }
  }

  claim if result is none { fits_nowhere(piece, coin, unballasted, target) }

  wanted = total_tenths(exact)
  if coins_at(exact.cell, coin, wanted, unballasted, target) is some(in_place) { return in_place }

  var options = List<Item>()
  cells = piece.cells()
  for at, cell in cells {
    invariant every option in options {
      piece.covers(option.cell) and fits(option.cell, option.grams, coin, unballasted, target)
    }

    invariant if options.is_empty() {
      every tried in cells[..at] {
        every grams: Grams { not fits(tried, grams, coin, unballasted, target) }
      }
    }

    if coins_at(cell, coin, wanted, unballasted, target) is some(option) { options.push(option) }
  }

  options.min_by(option => distance(exact, option))
}

// The closest total weight wins, then the lighter, and then the nearest row and column.
fn distance(exact: Item, option: Item) -> (Int, Int, Int, Int) {
  (
    (total_tenths(option) - total_tenths(exact)).abs(),
    total_tenths(option),
    (option.cell.row - exact.cell.row).abs(),
    (option.cell.column.abs() - exact.cell.column.abs()).abs(),
  )
}

// With its mirror image, if it's off the center line.
fn total_tenths(item: Item) -> Int { item.grams.units * copies_at(item.cell) }

// Of the whole coins that would balance the glider at `cell`, those closest to `wanted` in total.
fn coins_at(cell: Cell, coin: Coin, wanted: Int, unballasted: Load, target: Target) -> Item? {
  claim if result is some(found) {
    found.cell == cell and fits(cell, found.grams, coin, unballasted, target)
  }

  claim every grams: Grams {
    if fits(cell, grams, coin, unballasted, target) {
      result is some(found)
        and coins.is_as_close(
          found.grams.units * copies_at(cell),
          grams.units * copies_at(cell),
          wanted,
        )
    }
  }

  step = coin.units * copies_at(cell)
  (added, station) = (step * micrograms_per_tenth, grid.station_of(cell.row))
  counts = Counts { least: 1, most: most_tenths / coin.units }
    .keeping(
      unballasted.moment - target.front * unballasted.micrograms,
      added * (station - target.front),
    )
    .keeping(
      target.back * unballasted.micrograms - unballasted.moment,
      added * (target.back - station),
    )
  prove every n: Int {
    counts.has(n) == count_fits(n, cell, coin, unballasted, target)
  }

  prove every grams: Grams {
    if fits(cell, grams, coin, unballasted, target) {
      counts.has(grams.units / coin.units)
        and grams.units / coin.units * step == grams.units * copies_at(cell)
    }
  } by {
    fits_by_count(grams.units / coin.units, cell, grams, coin, unballasted, target)
  }

  count = try counts.closest(wanted, step)
  found = Item { kind: :ballast, grams: Tenths.units(count * coin.units), cell }
  proof fits_by_count(count, cell, found.grams, coin, unballasted, target)
  prove every grams: Grams {
    if fits(cell, grams, coin, unballasted, target) {
      coins.is_as_close(found.grams.units * copies_at(cell), grams.units * copies_at(cell), wanted)
    }
  } by {
    if fits(cell, grams, coin, unballasted, target) {
      prove coins.is_as_close(count * step, grams.units / coin.units * step, wanted)
    }
  }

  found
}
