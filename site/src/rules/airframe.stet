import ./grid { Cell, stations_per_cell }
import ./layer { Layer }
import ./shapes

pub table Part | label: Str {
  wing         | "Wing"
  tail         | "Tail"
  body         | "Body"
}

// The side of a cell, in millimeters.
pub type CellSize = Int where 5 <= it <= 20

// The painted parts. Each is cut from its own sheet, so where the wing lies over the body, both
// have a cell.
pub data Airframe {
  cell_mm: CellSize = 10,
  wing: Layer = Layer(),
  tail: Layer = Layer(),
  body: Layer = Layer(),
}

pub fn Airframe.layer(self, part: Part) -> edit Layer {
  match part {
    :wing => @wing
    :tail => @tail
    :body => @body
  }
}

// Whether there's anything at `cell` to put a weight on.
pub fn Airframe.covers(self, cell: Cell) -> Bool {
  claim result == any part: Part { @layer(part).at(cell) is not none }

  @wing.has(cell) or @tail.has(cell) or @body.has(cell)
}

pub fn Airframe.cells(self) -> List<Cell> {
  claim every cell in result { @covers(cell) }
  claim every cell: Cell {
    if @covers(cell) { result.has(cell) }
  }

  grid.all_cells().filter(cell => @covers(cell))
}

// The largest piece and its mirror image, without any paint that doesn't touch them. A loose piece
// is weighed, but nothing that's fixed to it would be on the model.
pub fn Airframe.main_piece(self) -> Airframe {
  claim every cell: Cell {
    if result.covers(cell) { @covers(cell) }
  }

  // No part has any paint left on a loose cell.
  claim every cell in @loose_cells() { not result.covers(cell) }

  var kept = self
  loose = @loose_cells()
  for cell in loose {
    kept.wing.paint(cell, none)
    kept.tail.paint(cell, none)
    kept.body.paint(cell, none)
  }

  kept
}

// The station of the main piece's front edge, which a builder measures from.
pub fn Airframe.nose(self) -> Int {
  claim 0 <= result < grid.row_count * stations_per_cell
  claim every cell: Cell {
    if @main_piece().covers(cell) { result <= cell.row * 1000 }
  }

  claim if any cell: Cell { @main_piece().covers(cell) } {
    any cell: Cell { @main_piece().covers(cell) and result == cell.row * 1000 }
  }

  (@main_piece().cells().min_by(cell => cell.row)?.row else 0) * stations_per_cell
}

// The cells of every piece but the largest. Of two that are equal, the foremost is kept. Mirror
// images are never loose, so two halves that don't touch can be the main piece together.
fn Airframe.loose_cells(self) -> List<Cell> {
  found = @pieces()
  if found.is_empty() { return [] }
  found.sorted_by(piece => -piece.size)[1..].flat_map(piece => piece)
}

// Whether any paint doesn't touch the rest. That's so of two halves that don't touch as well, since
// nothing holds them together, though neither is loose.
pub fn Airframe.is_in_pieces(self) -> Bool {
  match @pieces() {
    [] => false
    [only] => only.all(cell => cell.column != 0)
    else => true
  }
}

// The cells of each piece, from the front, and then from the center line out. Those that lie wholly
// on the left are mirror images, and are left out.
fn Airframe.pieces(self) -> List<List<Cell>> {
  shapes.regions(@cells().filter(cell => cell.column >= 0), cell => @covers(cell))
}
