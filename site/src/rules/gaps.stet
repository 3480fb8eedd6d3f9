// The rule for gaps in the wing and tail, in the words that the claims use. Where body fills all of
// a gap in a row, the air meets it as if it were painted through.
import ./airframe { Airframe }
import ./grid { Cell, Column, Row }

part proofs/gaps

// The cells of a row that are between two columns.
pub data Gap { row: Row, left: Column, right: Column }

pub spec fn Gap.has(self, cell: Cell) -> Bool { cell.row == @row and @left < cell.column < @right }

// Whether there's wing or tail at both ends, and between them body and nothing else.
pub spec fn Gap.is_filled(self, frame: Airframe) -> Bool {
  is_wing_or_tail(frame, Cell { row: @row, column: @left })
    and is_wing_or_tail(frame, Cell { row: @row, column: @right })
    and every cell: Cell {
      if @has(cell) { frame.body.has(cell) and not is_wing_or_tail(frame, cell) }
    }
}

pub spec fn Gap.counts_as_wing(self, frame: Airframe) -> Bool {
  frame.wing.has(Cell { row: @row, column: @left })
    and frame.wing.has(Cell { row: @row, column: @right })
}

pub spec fn is_wing_or_tail(frame: Airframe, cell: Cell) -> Bool {
  frame.wing.has(cell) or frame.tail.has(cell)
}

// Whether the air meets `cell`.
pub spec fn lifts(frame: Airframe, cell: Cell) -> Bool {
  is_wing_or_tail(frame, cell) or any gap: Gap { gap.has(cell) and gap.is_filled(frame) }
}

pub spec fn lifts_as_wing(frame: Airframe, cell: Cell) -> Bool {
  frame.wing.has(cell) or any gap: Gap {
    gap.has(cell) and gap.is_filled(frame) and gap.counts_as_wing(frame)
  }
}

// Whether `after` is `before`, with any cells of its filled gaps painted as they count.
pub spec fn is_painted_through(before: Airframe, after: Airframe) -> Bool {
  after.body == before.body and every cell: Cell {
    (after.wing.has(cell) == before.wing.has(cell)
        and after.tail.has(cell) == before.tail.has(cell))
      or (lifts(before, cell)
        and is_wing_or_tail(after, cell)
        and after.wing.has(cell) == lifts_as_wing(before, cell))
  }
}
