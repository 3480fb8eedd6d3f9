// The cutting mat under the glider.
import ../rules/grid { column_count, last_column, row_count }

const side = F64(last_column) + 0.5

// The scale along the bottom measures out from the center line.
pub view Mat(cell_mm: Int) {
  <g aria-hidden="true">
    <pattern id="cells" x="0.5" width="1" height="1" patternUnits="userSpaceOnUse">
      <path class="fine" d="M0 1V0H1"/>
    </pattern>
    <rect class="border" x={-side} width={column_count} height={row_count} fill="url(#cells)"/>
    for row in 0..=row_count by 10 {
      <line x1={-side} x2={side} y1={row} y2={row}/>
    }
    for column in -last_column..=last_column by 10 {
      <line x1={column} x2={column} y1={row_count} y2={F64(row_count) + 0.7}/>
      <text x={column} y={F64(row_count) + 2.2}>
        if column == 0 { "mm" } else { "{column.abs() * cell_mm}" }
      </text>
    }
    <line class="center-line" y1="-1.5" y2={row_count}/>
    <text y="-2">"▲ Nose"</text>
  </g>
}
