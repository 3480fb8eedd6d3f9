import ./grid { Cell }
import ./layer { Layer }

pub table Part | label: Str {
  wing         | "Wing"
  tail         | "Tail"
  body         | "Body"
}

// The side of a cell, in millimeters.
pub type CellSize = Int where 5 <= it <= 20

// The painted parts. Each is cut from its own sheet, so where the wing lies over the body, both
// have a cell.
pub data Airframe {
  cell_mm: CellSize = 10,
  wing: Layer = Layer(),
  tail: Layer = Layer(),
  body: Layer = Layer(),
}

pub fn Airframe.layer(self, part: Part) -> edit Layer {
  match part {
    :wing => @wing
    :tail => @tail
    :body => @body
  }
}

// Whether there's anything at `cell` to put a weight on.
pub fn Airframe.covers(self, cell: Cell) -> Bool {
  claim result == any part: Part { @layer(part).at(cell) is not none }

  @wing.has(cell) or @tail.has(cell) or @body.has(cell)
}

pub fn Airframe.cells(self) -> List<Cell> {
  claim every cell in result { @covers(cell) }
  claim every cell: Cell {
    if @covers(cell) { result.has(cell) }
  }

  grid.all_cells().filter(cell => @covers(cell))
}
