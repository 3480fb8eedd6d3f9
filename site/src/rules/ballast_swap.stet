// Puts new ballast in place of a glider's own, and works out how much more or less that is.
import ./design { Design }
import ./items { Item, micrograms_per_tenth }
import ./weight { weigh_items }

pub fn ballast_of(design: Design) -> List<Item> {
  design.items.filter(item => item.kind == :ballast)
}

pub fn equipment_of(design: Design) -> List<Item> {
  design.items.filter(item => item.kind != :ballast)
}

pub fn with_ballast(take design: Design, weights: [Item]) -> Design {
  // Only the ballast changes. Every other item keeps its kind, weight, place and order.
  claim identical(result, Design { ..design, items: result.items })
  claim if weights.all(item => item.kind == :ballast) {
    result.items.filter(item => item.kind != :ballast)
        == design.items.filter(item => item.kind != :ballast)
      and result.items.filter(item => item.kind == :ballast) == weights
  }

  Design { ..design, items: equipment_of(design) + weights }
}

// How many micrograms the ballast gains by a swap, if `weights` go just where all of it is now.
pub fn trim(design: Design, weights: [Item]) -> Int? {
  present = ballast_of(design)
  if present.is_empty() or not is_among(present, weights) or not is_among(weights, present) {
    return none
  }

  weigh_items(weights).micrograms - weigh_items(present).micrograms
}

// The same in coins, if the ballast on each cell is a whole number of them. A whole total isn't
// enough, since a coin can't be split between two sides.
pub fn trim_in_coins(design: Design, weights: [Item]) -> Int? {
  each = (try design.coin).units * micrograms_per_tenth
  gain = try trim(design, weights)
  is_whole = weights.all(weight => {
    there = ballast_of(design).filter(item => item.cell == weight.cell)
    weigh_items(there).micrograms % each == 0
  })

  if is_whole { gain / each } else { none }
}

fn is_among(items: [Item], others: [Item]) -> Bool {
  items.all(item => others.any(other => other.cell == item.cell))
}
