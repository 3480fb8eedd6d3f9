// Divides the planform into strips, which give the wing's area and mean chord.
import ./airframe { Airframe }
import ./gaps { lifts, lifts_as_wing }
import ./grid { Cell, Column, Row, column_count, last_column, row_count, stations_per_cell }
import ./planform { Planform }

// This loose bound is enough to show that no sum over the strips overflows.
const most_strips = column_count * (row_count + 1)

// An unbroken run of cells in one column, from a leading edge back to a trailing edge.
pub data Strip { column: Column, front: Row, chord: Int } where 1 <= chord <= row_count - front

// The row after its last.
fn Strip.end(self) -> Int { @front + @chord }

spec fn Strip.has(self, cell: Cell) -> Bool {
  cell.column == @column and @front <= cell.row < @front + @chord
}

// `area` is in cells, and `mean_chord` is in stations.
pub data WingSize { area: Int, mean_chord: Int }
  where stations_per_cell <= mean_chord <= row_count * stations_per_cell

// The air meets one planform, whichever of it is painted as wing and whichever as tail.
pub fn planform_strips(planform: Planform) -> List<Strip> {
  claim result.size <= most_strips
  claim every cell: Cell {
    planform.has(cell) == any strip in result { strip.has(cell) }
  }

  find_strips(cell => planform.has(cell))
}

// Tail that joins the wing's front or back edge, as an elevon does, is part of the wing's strip.
pub fn wing_strips(airframe: Airframe) -> List<Strip> {
  claim result.size <= most_strips
  claim result.is_empty() == every cell: Cell { not airframe.wing.has(cell) }

  // They have all that counts as wing, and nothing that the air doesn't meet.
  claim every cell: Cell {
    if lifts_as_wing(airframe, cell) {
      any strip in result { strip.has(cell) }
    }
  }

  claim every cell: Cell {
    if any strip in result { strip.has(cell) } { lifts(airframe, cell) }
  }

  planform = Planform(airframe)
  planform_strips(planform).filter(strip => strip.has_wing(planform))
}

fn Strip.has_wing(self, planform: Planform) -> Bool {
  claim result == any cell: Cell { @has(cell) and planform.at(cell) == :wing }

  for row in @front..@end() {
    if planform.at(Cell { row, column: @column }) == :wing { return true }
  }

  false
}

fn find_strips(is_painted: fn(Cell) -> Bool) -> List<Strip> {
  // The strips are the painted cells, and no others.
  claim every cell: Cell {
    is_painted(cell) == any strip in result { strip.has(cell) }
  }

  var found = List<Strip>()
  for column in -last_column..last_column + 1 {
    var chord = 0
    for row in 0..row_count + 1 {
      invariant 0 <= chord <= row and (row <= row_count or chord == 0)
      invariant every cell: Cell {
        if cell.column == column and row - chord <= cell.row < row { is_painted(cell) }
      }

      invariant every cell: Cell {
        ((cell.column, cell.row) < (column, row - chord) and is_painted(cell))
          == any strip in found { strip.has(cell) }
      }

      if row < row_count and is_painted(Cell { row, column }) {
        chord += 1
      } else if chord > 0 {
        found.push(Strip { column, front: row - chord, chord })
        chord = 0
      }
    }
  }

  found
}

// Each strip counts for as much as its area.
pub fn wing_size(parts: [Strip]) -> WingSize? {
  require parts.size <= most_strips
  claim never panics

  if parts.is_empty() { return none }

  area = parts.sum(strip => strip.chord)
  WingSize {
    area,
    mean_chord: parts.sum(strip => strip.chord * strip.chord) * stations_per_cell / area,
  }
}
