part of planform

// Whether `end` is wing or tail, with nothing but body from there to `cell`, on its right.
spec fn reaches(frame: Airframe, end: Cell, cell: Cell) -> Bool {
  end.row == cell.row
    and end.column <= cell.column
    and is_wing_or_tail(frame, end)
    and every other: Cell {
      if other.row == cell.row and end.column < other.column <= cell.column {
        frame.body.has(other) and not is_wing_or_tail(frame, other)
      }
    }
}

spec fn is_left_end(frame: Airframe, cell: Cell, found: Cell?) -> Bool {
  (every end: Cell {
    if reaches(frame, end, cell) { found == end }
  }) and if found is some(end) { reaches(frame, end, cell) }
}

// A cell of body alone has the same left end as the cell on its left.
proof fn shares_end(frame: Airframe, cell: Cell, found: Cell?) {
  require frame.body.has(cell) and not is_wing_or_tail(frame, cell) and cell.column > -last_column
  require is_left_end(frame, Cell { ..cell, column: cell.column - 1 }, found)
  claim is_left_end(frame, cell, found)
}

spec fn agrees(frame: Airframe, cell: Cell, face: Face) -> Bool {
  (face != :nothing) == lifts(frame, cell) and (face == :wing) == lifts_as_wing(frame, cell)
}

// A cell's two ends are those of its gap, if it's in one.
proof fn both_ends(frame: Airframe, cell: Cell, ends: [Cell?]) {
  require ends.size == cell_count

  spec left = ends[cell.index()]
  spec right = ends[cell.mirrored().index()]

  require is_left_end(frame, cell, left) and is_left_end(frame, cell.mirrored(), right)

  claim agrees(frame, cell, face_at(cell, frame, ends))

  prove every gap: Gap {
    if gap.has(cell) and gap.is_filled(frame) {
      left == Cell { row: gap.row, column: gap.left }
        and right == Cell { row: gap.row, column: -gap.right }
    }
  } by {
    prove every other: Cell {
      if other.row == cell.row and -gap.right < other.column <= -cell.column {
        frame.body.has(other) and not is_wing_or_tail(frame, other)
      }
    } by {
      prove gap.has(other.mirrored())
    }

    prove reaches(frame, Cell { row: gap.row, column: -gap.right }, cell.mirrored())
  }

  if not is_wing_or_tail(frame, cell) and left is some(first) and right is some(last) {
    gap = Gap { row: cell.row, left: first.column, right: -last.column }
    prove every other: Cell {
      if gap.has(other) { frame.body.has(other) and not is_wing_or_tail(frame, other) }
    } by {
      prove other.column <= cell.column
        or (frame.body.has(other.mirrored()) and not is_wing_or_tail(frame, other.mirrored()))
    }
  }
}

pub proof fn same_faces(one: Planform, other: Planform) {
  require every cell: Cell { one.at(cell) == other.at(cell) }
  claim one == other

  prove every i in 0..grid.cell_count { one.faces[i] == other.faces[i] } by {
    cell = Cell { row: i / grid.column_count, column: i % grid.column_count - grid.last_column }
    prove one.at(cell) == other.at(cell)
  }
}
