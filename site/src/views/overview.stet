// The summary's drawing of the whole glider, with where it balances and where it ought to.
import ../rules/survey { Survey }
import ../workshop
import ./plan { BalanceSymbol, Plan, cells_from_top }
import ./tokens { Tokens }
import ./wording { aim_text }

// The drawing's unit is a millimeter of paper, so that its labels are one size for any glider.
const width = 180.0
const height = 62.0

// The room that's kept for the labels on each side, and for their overhang above and below.
const label_width = 28.0
const overhang = 4.0

// The rows of the aim's edges and of the balance point, and what their labels give.
data Marks { front: F64, back: F64, center: F64, aim: Text, actual: Text }

// A glider with no wing has no marks, since there's nothing to compare its balance with.
fn marks_for(figures: Survey) -> Marks? {
  (target, center) = (try figures.target, try figures.load.center())
  Marks {
    front: cells_from_top(F64(target.front)),
    back: cells_from_top(F64(target.back)),
    center: cells_from_top(center),
    aim: aim_text(figures, target),
    actual: "{figures.from_nose(center)} mm",
  }
}

// The first and last rows to show. Either mark can be beyond the paint.
fn extent(figures: Survey, marks: Marks?) -> (F64, F64) {
  (top, end) = (cells_from_top(F64(figures.front)), cells_from_top(F64(figures.end)))
  shown = marks else return (top, end)
  (min(top, min(shown.front, shown.center)), max(end, max(shown.back, shown.center)))
}

pub view Overview() {
  figures = workshop.figures
  marks = marks_for(figures)
  (top, end) = extent(figures, marks)
  side = F64(figures.reach + 3)
  scale = min((height - 2.0 * overhang) / (end - top + 2.0), (width / 2.0 - label_width) / side)
  words = marks.map(it => ". It balances at {it.actual}, and the aim is {it.aim}.") else ""

  <svg
    class="overview"
    viewBox="{-width / 2.0} {(scale * (top + end) - height) / 2.0} {width} {height}"
    role="img"
    aria-label="The whole glider{words}"
  >
    <g transform="scale({scale})">
      <Plan frame={workshop.glider.airframe}/>
      <Tokens placed={workshop.glider.items}/>
    </g>
    if marks is some(shown) {
      <MarkLines marks={shown} scale={scale} reach={side * scale}/>
    }
  </svg>
}

// As on the mat, the aim is a band that's labeled on the left, and the balance is on the right.
view MarkLines(marks: Marks, scale: F64, reach: F64) {
  (front, back, center) = (marks.front * scale, marks.back * scale, marks.center * scale)

  <g class="aim">
    <rect x={-reach} y={front} width={2.0 * reach} height={back - front}/>
    <Label x={-reach - 1.5} y={(front + back) / 2.0} name="Aim here" figure={marks.aim}/>
  </g>
  <g class="actual">
    <line x1="0" x2={reach} y1={center} y2={center}/>
    <Label x={reach + 1.5} y={center} name="Balances here" figure={marks.actual}/>
    <BalanceSymbol y={center} radius={1.6}/>
  </g>
}

view Label(x: F64, y: F64, name: Str, figure: Str) {
  <text class="name" x={x} y={y - 0.6}>{name}</text>
  <text x={x} y={y + 3.0}>{figure}</text>
}
