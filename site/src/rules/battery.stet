// Looks for a place for a battery that balances the glider with no added weight.
import ./balance { Target, target_for, verdict }
import ./design { Design }
import ./grid { Cell }
import ./items { Item }
import ./weight { Load, load_at, weigh }

// `index` is the battery's position among the design's items.
pub data Move { index: Size, to: Cell }

pub fn with_move(design: Design, move: Move) -> Design {
  // Only that item's place changes.
  claim identical(result, Design { ..design, items: result.items })
  claim result.items.size == design.items.size
  claim every i, item in design.items {
    result.items[i] == if i == move.index { Item { ..item, cell: move.to } } else { item }
  }

  var moved = design
  moved.items[move.index].cell = move.to
  moved
}

pub fn suggest(design: Design) -> Move? {
  claim if result is some(move) {
    move.index < design.items.size and design.items[move.index].kind == :battery
  }

  claim if result is some(move) { design.airframe.covers(move.to) }
  claim if result is some(move) { verdict(with_move(design, move)) == :balanced }

  move = try best_move(design, try target_for(design.airframe, design.margin))
  is_sound = design.items[move.index].kind == :battery
    and design.airframe.covers(move.to)
    and verdict(with_move(design, move)) == :balanced
  if not is_sound {
    panic("the search chose a move that doesn't balance the glider")
  }

  move
}

// The best move takes the battery least far sideways, and then comes nearest the range's middle.
// None takes it further out along a wing, which would trade one imbalance for another.
fn best_move(design: Design, target: Target) -> Move? {
  whole = weigh(design)
  spots = design.airframe.cells()
  var scored = List<(Move, (Int, Int))>()
  for index, item in design.items {
    if item.kind != :battery { continue }
    rest = whole.plus(load_at(item.cell.row, -item.micrograms()))
    for to in spots {
      load = rest.plus(load_at(to.row, item.micrograms()))
      if to.column.abs() > item.cell.column.abs() or not target.holds(load) { continue }
      miss = (load.moment - target.middle() * load.micrograms).abs()
      scored.push((Move { index, to }, ((to.column - item.cell.column).abs(), miss)))
    }
  }

  (try scored.min_by(((_, score)) => score)).0
}
