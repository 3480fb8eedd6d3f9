// The glider from above, for an <svg> whose unit is one cell.
import ../rules/airframe { Airframe, Part }
import ../rules/grid { stations_per_cell }
import ../rules/layer { Layer }
import ../rules/outline { smooth_edges, svg_path }

pub fn y_of(station: F64) -> F64 { station / F64(stations_per_cell) }

pub view Plan(frame: Airframe) {
  for part in [Part.tail, Part.wing, Part.body] {
    <g class="part part-{part.name}">
      <PaintedLayer id={Int(part)} painted={frame.layer(part)}/>
    </g>
  }
}

// The commonest sheet fills the outline, and the others are laid over it. Their own smoothed edges
// can stray outside the outline, so they're clipped to it.
pub view PaintedLayer(id: Int, painted: Layer) {
  live edge = svg_path(smooth_edges(painted.cells()))

  <clipPath id="clip-{id}"><path d={@edge}/></clipPath>
  <g clip-path="url(#clip-{id})">
    for i, (sheet, cells) in painted.by_sheet() key i {
      <path
        class="material {sheet.name}"
        d={if i == 0 { @edge } else { svg_path(smooth_edges(cells)) }}
      />
    }
  </g>
  <path class="edge" d={@edge}/>
}

// The quartered circle that marks a balance point on any plan.
pub view BalanceSymbol(x: F64 = 0.0, y: F64, radius: F64) {
  <g class="balance-symbol" transform="translate({x} {y}) scale({radius})">
    <circle r="1" fill="white" stroke="#14201d" stroke-width="0.14"/>
    <path d="M0 0H1A1 1 0 0 1 0 1ZH-1A1 1 0 0 1 0 -1Z" fill="#14201d"/>
  </g>
}
