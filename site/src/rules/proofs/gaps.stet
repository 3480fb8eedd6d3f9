part of gaps

pub spec fn is_met_alike(before: Airframe, after: Airframe, cell: Cell) -> Bool {
  lifts(after, cell) == lifts(before, cell)
    and lifts_as_wing(after, cell) == lifts_as_wing(before, cell)
}

pub proof fn met_alike(before: Airframe, after: Airframe, cell: Cell) {
  require is_painted_through(before, after)
  claim is_met_alike(before, after, cell)

  if is_wing_or_tail(after, cell) { return }

  // What's left of a gap counts as the whole of it did.
  prove every gap: Gap {
    if gap.has(cell) and gap.is_filled(before) { is_met_alike(before, after, cell) }
  } by {
    narrows(after, gap, cell)
  }

  // And the new paint closes no other.
  prove every gap: Gap {
    if gap.has(cell) and gap.is_filled(after) { lifts(before, cell) }
  }
}

// Between any two cells of wing or tail with body all the way, each cell of body alone is in a gap.
proof fn narrows(frame: Airframe, span: Gap, cell: Cell) {
  require is_wing_or_tail(frame, Cell { row: span.row, column: span.left })
    and is_wing_or_tail(frame, Cell { row: span.row, column: span.right })
  require every other: Cell {
    if span.has(other) { frame.body.has(other) }
  }

  require span.has(cell) and not is_wing_or_tail(frame, cell)
  claim lifts(frame, cell)
  decreases span.right - span.left

  prove every other: Cell {
    if span.has(other) and is_wing_or_tail(frame, other) { lifts(frame, cell) }
  } by {
    (left, right) = if other.column < cell.column {
      (other.column, span.right)
    } else {
      (span.left, other.column)
    }

    narrows(frame, Gap { row: span.row, left, right }, cell)
  }
}
