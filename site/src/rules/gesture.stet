import ./design { Design }
import ./grid { Cell }
import ./stroke { Stroke }

// A change that's under way, from a press until its release.
pub type Gesture = paint(Stroke) | carry(item: Size, to: Cell)

pub fn Gesture.move_to(edit self, cell: Cell) {
  match edit self {
    :paint(drawn) => drawn.path.push(cell)
    :carry(_, to) => to = cell
  }
}

pub fn Gesture.applied_to(self, design: Design) -> Design {
  var changed = design
  match self {
    :paint(drawn) => drawn.apply(edit changed.airframe)
    :carry(item, to) => changed.items[item].cell = to
  }

  changed
}
