// Looks for a place for a battery that balances the glider with no added weight.
import ./balance { Target, target_for, verdict }
import ./design { Design }
import ./estimate { Estimate }
import ./grid { Cell }
import ./items { Item }
import ./weight { Load, load_at, weigh }

part proofs/battery

// `index` is the battery's position among the design's items.
pub data Move { index: Size, to: Cell }

pub fn with_move(take design: Design, move: Move) -> Design {
  // Only that item's place changes.
  claim identical(result, Design { ..design, items: result.items })
  claim result.items.size == design.items.size
  claim every i, item in design.items {
    result.items[i] == if i == move.index { Item { ..item, cell: move.to } } else { item }
  }

  var moved = design
  moved.items[move.index].cell = move.to
  moved
}

pub fn suggest(design: Design, estimate: Estimate) -> Move? {
  require estimate.is_for(design)
  claim if result is some(move) {
    move.index < design.items.size and design.items[move.index].kind == :battery
  }

  // It goes on the main piece, which has only painted cells.
  claim if result is some(move) { design.airframe.main_piece().covers(move.to) }

  claim if result is some(move) {
    if verdict(with_move(design, move)) returns outcome { outcome == :balanced }
  }

  // It's never sent further out along a wing, which would trade one imbalance for another.
  claim if result is some(move) {
    move.to.column.abs() <= design.items[move.index].cell.column.abs()
  }

  // Nor is the glider left any heavier on one side than it was.
  claim if result is some(move) {
    with_move(design, move).items.sum(item => item.grams.units * item.cell.column).abs()
      <= design.items.sum(item => item.grams.units * item.cell.column).abs()
  }

  // It gives up only if no such move would balance the glider.
  claim if result is none {
    every move: Move {
      if is_allowed(design, move) {
        if verdict(with_move(design, move)) returns outcome { outcome != :balanced }
      }
    }
  }

  target = try estimate.target(design)
  whole = weigh(design)
  found = best_move(design, whole, target)

  prove every move: Move {
    if is_allowed(design, move) {
      if verdict(with_move(design, move)) returns outcome {
        (outcome == :balanced) == would_balance(design, whole, target, move)
      }
    }
  } by {
    foresees_verdict(design, whole, target, move)
  }

  found
}

spec fn is_allowed(design: Design, move: Move) -> Bool {
  design.items.get(move.index) is some(item)
    and item.kind == :battery
    and design.airframe.main_piece().covers(move.to)
    and move.to.column.abs() <= item.cell.column.abs()
    and stays_level(design, item, move.to)
}

spec fn stays_level(design: Design, moved: Item, to: Cell) -> Bool {
  before = design.items.sum(item => item.grams.units * item.cell.column)
  (before + moved.grams.units * (to.column - moved.cell.column)).abs() <= before.abs()
}

spec fn would_balance(design: Design, whole: Load, target: Target, move: Move) -> Bool {
  item = design.items.get(move.index) else return false
  moment = whole.moment + item.grams.units * 100_000 * (move.to.row - item.cell.row) * 1000
  whole.micrograms > 0
    and target.front * whole.micrograms <= moment <= target.back * whole.micrograms
}

// The best move takes the battery least far sideways, and then comes nearest the range's middle.
fn best_move(design: Design, whole: Load, target: Target) -> Move? {
  claim if result is some(move) {
    is_allowed(design, move) and would_balance(design, whole, target, move)
  }

  claim if result is none {
    every move: Move {
      not (is_allowed(design, move) and would_balance(design, whole, target, move))
    }
  }

  spots = design.airframe.main_piece().cells()
  lean = design.items.sum(item => item.grams.units * item.cell.column)
  var scored = List<(Move, (Int, Int))>()
  for index, item in design.items {
    invariant every entry in scored {
      is_allowed(design, entry.0) and would_balance(design, whole, target, entry.0)
    }

    invariant if scored.is_empty() {
      every move: Move {
        not (move.index < index
          and is_allowed(design, move)
          and would_balance(design, whole, target, move))
      }
    }

    if item.kind != :battery { continue }
    rest = whole.plus(load_at(item.cell.row, -item.micrograms()))
    spec was_empty = scored.is_empty()
    for at, to in spots {
      invariant if scored.is_empty() {
        was_empty and every tried in spots[..at] {
          not (is_allowed(design, Move { index, to: tried })
            and would_balance(design, whole, target, Move { index, to: tried }))
        }
      }

      load = rest.plus(load_at(to.row, item.micrograms()))
      if to.column.abs() > item.cell.column.abs() or not target.holds(load) { continue }
      sideways = to.column - item.cell.column
      if (lean + item.grams.units * sideways).abs() > lean.abs() { continue }
      miss = (load.moment - target.middle() * load.micrograms).abs()
      scored.push((Move { index, to }, (sideways.abs(), miss)))
    }
  }

  (try scored.min_by(((_, score)) => score)).0
}
