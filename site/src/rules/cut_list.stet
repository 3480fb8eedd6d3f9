// How much of each sheet each part takes.
import ./airframe { Airframe, Part }
import ./materials { Sheet }
import ./stock { Stock }

// `square_mm` and `micrograms` are for all of the part's layers.
pub data Cut { part: Part, sheet: Sheet, square_mm: Int, micrograms: Int }

pub fn cuts(frame: Airframe, stock: Stock) -> List<Cut> {
  var found = List<Cut>()
  for part in Part.all {
    painted = frame.layer(part)
    for (sheet, cells) in painted.by_sheet() {
      square_mm = cells.size * frame.cell_mm * frame.cell_mm * painted.plies
      found.push(Cut { part, sheet, square_mm, micrograms: square_mm * stock.density(sheet) })
    }
  }

  found
}
