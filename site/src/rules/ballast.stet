// Works out the ballast that brings a glider's balance into its range. That takes the place of any
// ballast that it has, so it's never told to carry ballast at one end to cancel some at the other.
import ./airframe { Airframe }
import ./balance { Target, target_for, verdict }
import ./design { Design }
import ./grid { Cell }
import ./items { Grams, Item, Tenths, micrograms_per_tenth, most_tenths }
import ./weight { Load, weigh, weigh_airframe, weigh_items }

pub fn with_ballast(design: Design, weights: [Item]) -> Design {
  // Only the ballast changes. Every other item keeps its kind, weight, place and order.
  claim identical(result, Design { ..design, items: result.items })
  claim if weights.all(item => item.kind == :ballast) {
    result.items.filter(item => item.kind != :ballast) == design.items.filter(item => item.kind != :ballast)
      and result.items.filter(item => item.kind == :ballast) == weights
  }

  Design { ..design, items: equipment(design) + weights }
}

fn equipment(design: Design) -> List<Item> { design.items.filter(item => item.kind != :ballast) }

// Returns no weights if the glider balances without any, and none if no ballast would balance it.
pub fn suggest(design: Design) -> List<Item>? {
  claim if result is some(weights) {
    every item in weights { item.kind == :ballast and design.airframe.covers(item.cell) }
  }

  claim if result is some(weights) {
    if with_ballast(design, weights) returns weighted {
      if verdict(weighted) returns outcome { outcome == :balanced }
    }
  }

  // The ballast never makes one wing heavier than the other.
  claim if result is some(weights) { weights.sum(it => it.grams.units * it.cell.column) == 0 }

  target = try target_for(design.airframe, design.margin)
  bare = bare_load(design)
  weights = try lightest(bare, target, design.airframe)

  // Weighing the glider again with the weights on gives the load that was checked, and the same
  // target.
  prove if with_ballast(design, weights) returns weighted {
    weighted.airframe == design.airframe and weighted.margin == design.margin
  }

  prove if with_ballast(design, weights) returns weighted {
    if weigh(weighted) returns load { load == bare.plus(weigh_items(weights)) }
  }

  prove if with_ballast(design, weights) returns weighted {
    if weigh(weighted) returns load { target.holds(load) }
  }

  prove if with_ballast(design, weights) returns weighted {
    target_for(weighted.airframe, weighted.margin) == target
  }

  weights
}

fn bare_load(design: Design) -> Load {
  weigh_airframe(design.airframe).plus(weigh_items(equipment(design)))
}

fn lightest(bare: Load, target: Target, airframe: Airframe) -> List<Item>? {
  claim if result is some(weights) {
    is_balanced_by(weights, bare, target)
      and every item in weights { item.kind == :ballast and airframe.covers(item.cell) }
  }

  claim if result is some(weights) { weights.sum(it => it.grams.units * it.cell.column) == 0 }

  if is_balanced_by([], bare, target) { return some([]) }

  spots = airframe.cells()
  cell = try spots.min_by(spot => cost(spot, grams_needed(bare, target, spot)))
  weights_at(cell, try grams_needed(bare, target, cell))
}

fn is_balanced_by(weights: [Item], bare: Load, target: Target) -> Bool {
  target.holds(bare.plus(weigh_items(weights)))
}

// Off the center line, ballast goes on in pairs.
fn weights_at(cell: Cell, grams: Grams) -> List<Item> {
  item = Item { kind: :ballast, grams, cell }
  if cell.column == 0 { [item] } else { [item, Item { ..item, cell: cell.mirrored() }] }
}

// The lightest ballast wins, and then the one nearest the center line. A pair is more trouble to
// fit, so it counts as three weights.
fn cost(cell: Cell, needed: Grams?) -> (Int, Int) {
  grams = needed else return (3 * most_tenths + 1, 0)
  (if cell.column == 0 { grams.units } else { 3 * grams.units }, cell.column.abs())
}

// What each weight at `cell` should weigh, if any weight there would do.
fn grams_needed(bare: Load, target: Target, cell: Cell) -> Grams? {
  claim if result is some(needed) { is_balanced_by(weights_at(cell, needed), bare, target) }

  ideal = try ideal_tenths(bare, target, cell)

  // On a very light glider, the nearest tenth of a gram can miss the range where the other doesn't.
  for tenths in [ideal.round(), ideal.floor(), ideal.ceil()] {
    grams: Grams = Tenths.units(tenths.to_int_clamped(1, most_tenths))
    if is_balanced_by(weights_at(cell, grams), bare, target) { return grams }
  }

  none
}

// A weight can pull the balance no further than its own station. So this aims for the middle of as
// much of the range as it can reach, which is usually all of it.
fn ideal_tenths(bare: Load, target: Target, cell: Cell) -> F64? {
  (front, back) = (F64(target.front), F64(target.back))
  (center, station) = (try bare.center(), F64(grid.station_of(cell.row)))
  aim = (center.clamp(front, back) + station.clamp(front, back)) / 2.0
  if aim == station { return none }

  micrograms = F64(bare.micrograms) * (center - aim) / (aim - station)
  if micrograms <= 0.0 { return none }
  micrograms / F64(micrograms_per_tenth) / (if cell.column == 0 { 1.0 } else { 2.0 })
}
