// The planform is the shape that the air meets. It's the wing and the tail, and each gap between
// their cells in a row that body fills.
import ./airframe { Airframe }
import ./gaps { Gap, is_wing_or_tail, lifts, lifts_as_wing }
import ./grid { Cell, cell_count, last_column }

part proofs/planform

// What the air meets at a cell.
pub type Face = nothing | tail | wing

pub type Planform { faces: List<Face> } where faces.size == cell_count

pub fn Planform.at(self, cell: Cell) -> Face { @faces[cell.index()] }

pub fn Planform.has(self, cell: Cell) -> Bool { @at(cell) != :nothing }

pub fn Planform.new(frame: Airframe) -> Planform {
  claim every cell: Cell { result.has(cell) == lifts(frame, cell) }
  claim every cell: Cell { (result.at(cell) == :wing) == lifts_as_wing(frame, cell) }
  claim (any cell: Cell { result.at(cell) == :wing }) == any cell: Cell { frame.wing.has(cell) }

  ends = left_ends(frame)
  prove every cell: Cell { agrees(frame, cell, face_at(cell, frame, ends)) } by {
    both_ends(frame, cell, ends)
  }

  Planform { faces: grid.all_cells().map(cell => face_at(cell, frame, ends)) }
}

// For each cell, the first wing or tail that's reached by going left from it through body. A cell
// of wing or tail is its own end.
fn left_ends(frame: Airframe) -> List<Cell?> {
  claim result.size == cell_count
  claim every cell: Cell { is_left_end(frame, cell, result[cell.index()]) }

  var ends = List<Cell?>()
  for at, cell in grid.all_cells() {
    invariant ends.size == at
    invariant every done: Cell {
      if done.index() < at { is_left_end(frame, done, ends[done.index()]) }
    }

    if frame.wing.has(cell) or frame.tail.has(cell) {
      ends.push(cell)
    } else if frame.body.has(cell) and cell.column > -last_column {
      proof shares_end(frame, cell, ends[at - 1])
      ends.push(ends[at - 1])
    } else {
      ends.push(none)
    }
  }

  ends
}

// The halves are alike, so the left end of a cell's mirror image stands for its right end.
fn face_at(cell: Cell, frame: Airframe, ends: [Cell?]) -> Face {
  require ends.size == cell_count

  left = ends[cell.index()] else return :nothing
  right = ends[cell.mirrored().index()] else return :nothing
  if frame.wing.has(left) and frame.wing.has(right) { :wing } else { :tail }
}
