// A part's full-size template, a sheet of paper at a time. The drawings' unit is the millimeter.
import ../rules/airframe { Part }
import ../rules/grid { stations_per_cell }
import ../rules/outline { center_of }
import ../rules/tiles { Tile, tile_height, tile_width, tiles_for }
import ../workshop
import ./plan { Artwork, BalanceSymbol, PartDrawing }
import ./wording { headline, item_text, warning }

// Each sheet also shows this much of its neighbors, to glue them by.
const border = 5

fn mm_from_top(station: Int) -> F64 { workshop.figures.millimeters(F64(station)) }

pub fn tiles_of(part: Part) -> List<Tile> {
  mark = workshop.figures.target.map(
    target => target.middle() * workshop.figures.cell_mm / stations_per_cell
  )
  tiles_for(workshop.glider.airframe, part, mark)
}

live drawings = Part.all.map(part => Artwork(workshop.glider.airframe.layer(part)))

pub view PartPages(part: Part) {
  for i, tile in tiles_of(part) key i {
    <article class="paper light template-{part.name}">
      <header>
        <h3>"{part.label}: row {tile.row}, column {tile.column}"</h3>
        <Stamp/>
      </header>
      if not workshop.figures.warnings().is_empty() {
        <p class="doubts tone-doubtful">{warning(workshop.figures)}</p>
      }
      <TileDrawing id={(i + 1) * Part.all.size + Int(part)} part={part} tile={tile}/>
      <Legend part={part}/>
    </article>
  }
}

// A sheet may be printed or passed on without the rest, so each carries the warning.
view Stamp() {
  verdict = workshop.figures.verdict

  if verdict != :balanced {
    <strong class="stamp tone-{verdict.name}">"{headline(verdict)}: not ready to fly"</strong>
  }
}

view TileDrawing(id: Int, part: Part, tile: Tile) {
  (width, height) = (tile_width + 2 * border, tile_height + 2 * border)

  <svg
    class="tile"
    width="{width}mm"
    height="{height}mm"
    viewBox="{tile.left - border} {tile.top - border} {width} {height}"
    role="img"
    aria-label="{part.label} template"
  >
    <g transform="scale({workshop.figures.cell_mm})">
      <PartDrawing id={id} art={@drawings[Int(part)]}/>
      for other in Part.all {
        if other != part { <path class="neighbor" d={@drawings[Int(other)].edge}/> }
      }
    </g>
    <rect class="join" x={tile.left} y={tile.top} width={tile_width} height={tile_height}/>
    <ItemMarks/>
    <BalanceMark left={tile.left}/>
  </svg>
}

view ItemMarks() {
  scale = F64(workshop.figures.cell_mm)

  for i, item in workshop.glider.items key i {
    at = center_of(item.cell)
    <g class="item-mark" transform="translate({at.x * scale} {at.y * scale})">
      <path d="M-2 0H2M0 -2V2"/>
      <text x="5" y="1.2">{item_text(item)}</text>
    </g>
  }
}

view BalanceMark(left: Int) {
  target = workshop.figures.target else return
  (front, middle, back) =
    (mm_from_top(target.front), mm_from_top(target.middle()), mm_from_top(target.back))

  <g class="balance-mark">
    <rect x={left} y={front} width={tile_width} height={back - front}/>
    <line x1={left} x2={left + tile_width} y1={middle} y2={middle}/>
    <text x={left + 3} y={front - 1.5}>
      "Balance here, {workshop.figures.from_nose(F64(target.middle()))} mm from the nose"
    </text>
    <BalanceSymbol y={middle} radius={4.0}/>
  </g>
}

view Legend(part: Part) {
  <footer>
    <p>
      <strong>"Cut {workshop.glider.airframe.layer(part).plies}"</strong>
      for (sheet, _) in @drawings[Int(part)].areas key sheet.name {
        <span class="key {sheet.name}">{sheet.label}</span>
      }
    </p>
    <div class="ruler">"50 mm"</div>
  </footer>
}
