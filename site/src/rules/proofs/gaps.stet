part of gaps

pub spec fn is_met_alike(before: Airframe, after: Airframe, cell: Cell) -> Bool {
  lifts(after, cell) == lifts(before, cell)
    and lifts_as_wing(after, cell) == lifts_as_wing(before, cell)
}

pub proof fn met_alike(before: Airframe, after: Airframe, cell: Cell) {
  require is_painted_through(before, after)
  claim is_met_alike(before, after, cell)

  if is_surface(after, cell) { return }

  // What's left of a gap counts as the whole of it did.
  prove every gap: Gap {
    if gap.has(cell) and gap.is_filled(before) { is_met_alike(before, after, cell) }
  } by {
    narrows(after, gap, cell)
    prove every inner: Gap {
      if inner.has(cell) and inner.is_filled(after) {
        inner.counts_as_wing(after) == gap.counts_as_wing(before)
      }
    } by {
      counts_alike(before, after, gap, inner, cell)
    }
  }

  // And the new paint closes no other.
  prove every gap: Gap {
    if gap.has(cell) and gap.is_filled(after) { lifts(before, cell) }
  } by {
    was_closed(before, after, gap, cell)
  }
}

proof fn counts_alike(before: Airframe, after: Airframe, gap: Gap, inner: Gap, cell: Cell) {
  require is_painted_through(before, after)
  require gap.has(cell) and gap.is_filled(before) and inner.has(cell) and inner.is_filled(after)
  claim inner.counts_as_wing(after) == gap.counts_as_wing(before)

  prove gap.left <= inner.left and inner.right <= gap.right
  prove every other: Cell {
    if gap.has(other) { lifts_as_wing(before, other) == gap.counts_as_wing(before) }
  }
}

proof fn was_closed(before: Airframe, after: Airframe, gap: Gap, cell: Cell) {
  require is_painted_through(before, after)
  require gap.has(cell) and gap.is_filled(after)
  claim lifts(before, cell)

  (left, right) =
    (Cell { row: gap.row, column: gap.left }, Cell { row: gap.row, column: gap.right })
  prove lifts(before, left) and lifts(before, right)
  prove every outer: Gap {
    if outer.is_filled(before) and (outer.has(left) or outer.has(right)) { outer.has(cell) }
  }

  if is_surface(before, left) and is_surface(before, right) { prove gap.is_filled(before) }
}

// Between any two cells of wing or tail with body all the way, each cell of body alone is in a gap.
proof fn narrows(frame: Airframe, span: Gap, cell: Cell) {
  require is_surface(frame, Cell { row: span.row, column: span.left })
    and is_surface(frame, Cell { row: span.row, column: span.right })
  require every other: Cell {
    if span.has(other) { frame.body.has(other) }
  }

  require span.has(cell) and not is_surface(frame, cell)
  claim lifts(frame, cell)
  decreases span.right - span.left

  prove every other: Cell {
    if span.has(other) and is_surface(frame, other) { lifts(frame, cell) }
  } by {
    narrows(
      frame,
      if other.column < cell.column {
        Gap { ..span, left: other.column }
      } else {
        Gap { ..span, right: other.column }
      },
      cell,
    )
  }

  prove span.is_filled(frame) or lifts(frame, cell)
}
