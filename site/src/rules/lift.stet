// An airframe's neutral point, which vortices.stet finds from the cells of its planform. The body
// lifts only where it fills a gap in the wing or tail.
import ./airframe { Airframe }
import ./grid
import ./planform { Planform }
import ./vortices { Neutral }

pub fn neutral_point(airframe: Airframe) -> Neutral {
  planform = Planform(airframe)
  vortices.neutral_point(cell => planform.has(cell))
}

// Where the neutral point would be if the body that's ahead of `neutral` lifted too.
pub fn neutral_with_nose(airframe: Airframe, neutral: Int) -> Neutral {
  planform = Planform(airframe)
  vortices.neutral_point(cell => {
    is_nose = airframe.body.has(cell) and grid.station_of(cell.row) < neutral
    is_nose or planform.has(cell)
  })
}
