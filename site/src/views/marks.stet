// The lines across the board that show where the glider balances, and where it ought to.
import ../rules/survey { Survey }
import ./plan { BalanceSymbol, cells_from_top }

// The lines run past the grid into the margins, where their labels are.
const line_end = 49.0

pub view Marks(figures: Survey) {
  <g class="marks">
    if figures.target is some(target) {
      (front, back) = (cells_from_top(F64(target.front)), cells_from_top(F64(target.back)))
      neutral = cells_from_top(F64(target.neutral))
      <g class="range">
        <rect x={-line_end} y={front} width={line_end + 40.5} height={back - front}/>
        <text x={-line_end} y={front - 0.6}>"Aim here"</text>
      </g>
      <g class="neutral">
        <line x1={-line_end} x2="40.5" y1={neutral} y2={neutral}/>
        <path d="M0 {neutral - 0.8}l0.8 0.8l-0.8 0.8l-0.8 -0.8Z"/>
        <text x={-line_end} y={neutral + 1.8}>"Neutral point"</text>
      </g>
    }
    if figures.load.center() is some(center) {
      y = cells_from_top(center)
      <g class="actual">
        <line x1="0" x2={line_end} y1={y} y2={y} class="halo"/>
        <line x1="0" x2={line_end} y1={y} y2={y}/>
        <text x={line_end} y={y - 0.7}>"Balances here"</text>
        <BalanceSymbol y={y} radius={1.25}/>
      </g>
    }
  </g>
}
