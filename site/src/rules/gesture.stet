import ./design { Design }
import ./grid { Cell }
import ./items { Item }
import ./stroke { Stroke }

// A change that's under way, from a press until its release.
pub type Gesture = paint(Stroke) | carry(item: Size, to: Cell)

pub fn Gesture.move_to(edit self, cell: Cell) {
  match edit self {
    :paint(drawn) => drawn.path.push(cell)
    :carry(_, to) => to = cell
  }
}

pub fn Gesture.applied_to(self, design: Design) -> Design {
  // Painting leaves the items alone, and carrying one moves just that one.
  claim match self {
    :paint(_) => identical(result, Design { ..design, airframe: result.airframe })
    :carry(carried, to) => identical(result, Design { ..design, items: result.items })
      and result.items.size == design.items.size
      and every i, item in design.items {
        result.items[i] == if i == carried { Item { ..item, cell: to } } else { item }
      }
  }

  var changed = design
  match self {
    :paint(drawn) => drawn.apply(edit changed.airframe)
    :carry(item, to) => changed.items[item].cell = to
  }

  changed
}
