// Works out the ballast that brings a glider's balance into its range. That takes the place of any
// ballast that it has, so it's never told to carry ballast at one end to cancel some at the other.
//
// The claims of `suggest` are the promise. Those of the searches are only steps toward it.
import ./airframe { Airframe }
import ./balance { Target, target_for, verdict }
import ./ballast_swap { equipment_of, with_ballast }
import ./coins { Coin, Counts }
import ./design { Design }
import ./estimate { Estimate }
import ./grid { Cell }
import ./items { Grams, Item, Tenths, micrograms_per_tenth, most_tenths }
import ./weight { Load, weigh, weigh_bare, weigh_items }

part ballast_in_grams, ballast_in_coins, proofs/ballast

// Returns no weights if the glider balances without any, and none if no ballast would balance it.
// If it has a coin, only whole coins count as ballast.
pub fn suggest(design: Design, estimate: Estimate) -> List<Item>? {
  require estimate.is_for(design)

  // It's all ballast, and is on the main piece, which has only painted cells.
  claim if result is some(weights) {
    every item in weights {
      item.kind == :ballast and design.airframe.main_piece().covers(item.cell)
    }
  }

  // The glider is judged balanced with it on.
  claim if result is some(weights) {
    if with_ballast(design, weights) returns weighted {
      if verdict(weighted) returns outcome { outcome == :balanced }
    }
  }

  // The new ballast is even from side to side. What it replaces may not have been.
  claim if result is some(weights) { weights.sum(it => it.grams.units * it.cell.column) == 0 }

  // A saved glider has room for a pair beyond its other items, and no more.
  claim if result is some(weights) { weights.size <= 2 }

  // With a coin, each weight is a whole number of them.
  claim if result is some(weights) {
    every item in weights { can_be_made(item.grams, design.coin) }
  }

  // It gives up only if the glider can't be balanced with no ballast, or by one weight or a pair
  // that can be made, on any cell of its main piece.
  claim if result is none { is_unbalanced_with(design, []) }
  claim if result is none {
    every cell: Cell {
      every grams: Grams {
        if design.airframe.main_piece().covers(cell) and can_be_made(grams, design.coin) {
          is_unbalanced_with(design, weights_at(cell, grams))
        }
      }
    }
  }

  // A glider that's balanced without ballast is never told to carry any.
  claim if result is some([_, ..]) { is_unbalanced_with(design, []) }

  target = try estimate.target(design)
  unballasted = weigh_unballasted(design)
  weights = choose(unballasted, target, design.airframe.main_piece(), design.coin) else {
    prove every cell: Cell {
      every grams: Grams {
        if not would_balance(unballasted, target, cell, grams) {
          is_unbalanced_with(design, weights_at(cell, grams))
        }
      }
    } by {
      foresees_refusal(design, target, unballasted, cell, grams)
    }

    return none
  }

  proof foresees_verdict(design, weights, target, unballasted)
  weights
}

spec fn is_unbalanced_with(design: Design, weights: [Item]) -> Bool {
  if with_ballast(design, weights) returns weighted {
    if verdict(weighted) returns outcome { outcome != :balanced }
  }
}

spec fn can_be_made(grams: Grams, coin: Coin?) -> Bool {
  if coin is some(each) { grams.units % each.units == 0 }
}

fn weigh_unballasted(design: Design) -> Load {
  claim result.micrograms >= 0

  (bare, equipment) = (weigh_bare(design), weigh_items(equipment_of(design)))
  prove bare.micrograms >= 0
  bare.plus(equipment)
}

// `piece` is the main piece, here and in the searches.
fn choose(unballasted: Load, target: Target, piece: Airframe, coin: Coin?) -> List<Item>? {
  proved require unballasted.micrograms >= 0
  claim solves(result, unballasted, target, piece, coin)

  // With no coin, it's the weight that the search in grams finds.
  claim if coin is none { result == lightest(unballasted, target, piece) }

  weights = try lightest(unballasted, target, piece)
  (some(each), some(exact)) = (coin, weights.first()) else return weights
  found = try in_coins(exact, each, unballasted, target, piece)
  weights_at(found.cell, found.grams)
}

// Off the center line, ballast goes on in pairs.
fn copies_at(cell: Cell) -> Int {
  if cell.column == 0 { 1 } else { 2 }
}

fn weights_at(cell: Cell, grams: Grams) -> List<Item> {
  claim result.map(it => it.cell.column)
    == if cell.column == 0 { [0] } else { [cell.column, -cell.column] }
  claim every it in result {
    it.kind == :ballast and it.grams == grams and it.cell.row == cell.row
  }

  item = Item { kind: :ballast, grams, cell }
  if cell.column == 0 { [item] } else { [item, Item { ..item, cell: cell.mirrored() }] }
}
