// The glider from above, for an <svg> whose unit is one cell.
import ../rules/airframe { Airframe, Part }
import ../rules/grid { stations_per_cell }
import ../rules/layer { Layer }
import ../rules/materials { Sheet }
import ../rules/outline { smooth_edges, svg_path }

pub fn cells_from_top(station: F64) -> F64 { station / F64(stations_per_cell) }

pub view Plan(frame: Airframe) {
  for part in [Part.tail, Part.wing, Part.body] {
    <g class="part part-{part.name}">
      <PartDrawing id={Int(part)} art={Artwork(frame.layer(part))}/>
    </g>
  }
}

// The SVG paths of a part's outline, and of the area of each sheet in it.
pub data Artwork { edge: Text, areas: List<(Sheet, Text)> }

// The commonest sheet fills the outline, and the others are laid over it.
pub fn Artwork.new(painted: Layer) -> Artwork {
  edge = svg_path(smooth_edges(painted.cells()))
  var areas = List<(Sheet, Text)>()
  for (sheet, cells) in painted.by_sheet() {
    areas.push((sheet, if areas.is_empty() { edge } else { svg_path(smooth_edges(cells)) }))
  }

  Artwork { edge, areas }
}

// A sheet's own smoothed edge can stray outside the outline, so it's clipped. No two drawings on
// the page may have the same `id`.
pub view PartDrawing(id: Int, art: Artwork) {
  <clipPath id="clip-{id}"><path d={art.edge}/></clipPath>
  <g clip-path="url(#clip-{id})">
    for (sheet, path) in art.areas key sheet.name { <path class="material {sheet.name}" d={path}/> }
  </g>
  <path class="edge" d={art.edge}/>
}

// The quartered circle that marks a balance point on any plan.
pub view BalanceSymbol(x: F64 = 0.0, y: F64, radius: F64) {
  <g class="balance-symbol" transform="translate({x} {y}) scale({radius})">
    <circle r="1" fill="white" stroke="#14201d" stroke-width="0.14"/>
    <path d="M0 0H1A1 1 0 0 1 0 1ZH-1A1 1 0 0 1 0 -1Z" fill="#14201d"/>
  </g>
}
