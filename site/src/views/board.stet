import ../workshop
import ./marks { Marks }
import ./mat { Mat }
import ./plan { Plan }

// The part of the mat that shows, in cells.
const left = -50.0
const top = -4.0
const width = 100.0
const height = 68.0

pub view Board() {
  <svg id="board" viewBox="{left} {top} {width} {height}" role="img" aria-label="Cutting mat">
    <Mat cell_mm={workshop.glider.airframe.cell_mm}/>
    <Plan frame={workshop.glider.airframe}/>
    <Marks figures={workshop.figures}/>
  </svg>
}
