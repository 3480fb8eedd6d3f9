import ./grid { Cell, stations_per_cell }
import ./layer { Layer }
import ./shapes

pub table Part | label: Str {
  wing         | "Wing"
  tail         | "Tail"
  body         | "Body"
}

// The side of a cell, in millimeters.
pub type CellSize = Int where 5 <= it <= 20

// The painted parts. Each is cut from its own sheet, so where the wing lies over the body, both
// have a cell.
pub data Airframe {
  cell_mm: CellSize = 10,
  wing: Layer = Layer(),
  tail: Layer = Layer(),
  body: Layer = Layer(),
}

pub fn Airframe.layer(self, part: Part) -> edit Layer {
  match part {
    :wing => @wing
    :tail => @tail
    :body => @body
  }
}

// Whether there's anything at `cell` to put a weight on.
pub fn Airframe.covers(self, cell: Cell) -> Bool {
  claim result == any part: Part { @layer(part).at(cell) is not none }

  @wing.has(cell) or @tail.has(cell) or @body.has(cell)
}

pub fn Airframe.cells(self) -> List<Cell> {
  claim every cell in result { @covers(cell) }
  claim every cell: Cell {
    if @covers(cell) { result.has(cell) }
  }

  grid.all_cells().filter(cell => @covers(cell))
}

// The largest piece and its mirror image, without any paint that doesn't touch them. A loose piece
// is weighed, but nothing that's fixed to it would be on the model.
pub fn Airframe.main_piece(self) -> Airframe {
  claim every cell: Cell {
    if result.covers(cell) { @covers(cell) }
  }

  // No part has any paint left on a loose cell.
  claim every cell in @loose_cells() { not result.covers(cell) }

  var kept = self
  loose = @loose_cells()
  for at, cell in loose {
    invariant every erased in loose[..at] { not kept.covers(erased) }

    kept.wing.paint(cell, none)
    kept.tail.paint(cell, none)
    kept.body.paint(cell, none)
  }

  kept
}

// The station of the main piece's front edge, which a builder measures from.
pub fn Airframe.nose(self) -> Int {
  claim 0 <= result < grid.row_count * stations_per_cell
  claim every cell: Cell {
    if @main_piece().covers(cell) { result <= cell.row * 1000 }
  }

  claim if any cell: Cell { @main_piece().covers(cell) } {
    any cell: Cell { @main_piece().covers(cell) and result == cell.row * 1000 }
  }

  (@main_piece().cells().min_by(cell => cell.row)?.row else 0) * stations_per_cell
}

// The cells of every piece but the largest, leaving out those that lie wholly on the left, which
// are mirror images. Pieces are found from the front, so of two that are equal the foremost is
// kept.
fn Airframe.loose_cells(self) -> List<Cell> {
  var is_seen = List.filled(grid.cell_count, false)
  var pieces = List<List<Cell>>()
  for start in @cells() {
    if start.column < 0 or is_seen[start.index()] { continue }
    piece = shapes.region(start, cell => @covers(cell))
    for cell in piece { is_seen[cell.index()] = true }

    pieces.push(piece)
  }

  if pieces.is_empty() { return [] }
  pieces.sorted_by(piece => -piece.size)[1..].flat_map(piece => piece)
}
