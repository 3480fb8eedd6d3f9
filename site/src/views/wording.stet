// Puts a glider's verdict and figures into words, so that every view gives them alike.
import ../rules/balance { Target, Verdict }
import ../rules/design { Design }
import ../rules/grid { Cell }
import ../rules/items { Item, Tenths, least_weight }
import ../rules/materials { Sheet }
import ../rules/stock { Stock }
import ../rules/survey { Survey }

pub table headline(verdict: Verdict) -> Str {
  :pending    => "Painting…"
  :no_wing    => "No wing yet"
  :unstable   => "Unstable"
  :tail_heavy => "Tail-heavy"
  :balanced   => "Balanced"
  :nose_heavy => "Nose-heavy"
}

// Names the class that colors the verdict.
pub fn tone(figures: Survey) -> Literal {
  if figures.is_doubtful() { "doubtful" } else { figures.verdict.name }
}

pub fn warning(figures: Survey) -> Text { "Check before flying: {figures.warnings().join(", ")}." }

pub fn explanation(figures: Survey) -> Text {
  if figures.verdict == :pending { return "The verdict waits for the end of the stroke." }
  (some(target), some(center)) = (figures.target, figures.load.center())
    else return "Paint a wing to see where the glider ought to balance."

  match figures.verdict {
    :unstable => "It balances {gap(figures, center, target.neutral)} behind the neutral point, so it will tumble."
    :tail_heavy =>
      "It balances {gap(figures, center, target.back)} behind your range, so it will tend to stall."
    :nose_heavy => "It balances {gap(figures, center, target.front)} ahead of your range, so it will tend to dive."
    :balanced if figures.is_doubtful() => "It balances inside your range. {warning(figures)}"
    else => "It balances inside your range, so it should glide steadily."
  }
}

fn gap(figures: Survey, center: F64, station: Int) -> Text {
  millimeters = figures.millimeters((center - F64(station)).abs())
  if millimeters < 1.0 { "less than 1 mm" } else { "{millimeters.to_fixed(0)} mm" }
}

// From the nose, as in "124 to 131 mm".
pub fn aim_text(figures: Survey, target: Target) -> Text {
  "{figures.from_nose(F64(target.front))} to {figures.from_nose(F64(target.back))} mm"
}

// Where the middle of a cell is, as in "45 mm from the nose, 20 mm left".
pub fn place_text(figures: Survey, cell: Cell) -> Text {
  back = figures.from_nose(F64(grid.station_of(cell.row)))
  along = if back < 0 { "{-back} mm ahead of the nose" } else { "{back} mm from the nose" }
  if cell.column == 0 { return along }
  side = if cell.column < 0 { "left" } else { "right" }
  "{along}, {cell.column.abs() * figures.cell_mm} mm {side}"
}

pub fn grams_text(micrograms: Int) -> Text { "{survey.grams(micrograms).to_fixed(1)} g" }

// One that rounds to nothing has a plus sign.
pub fn difference_text(micrograms: Int) -> Text {
  size = grams_text(micrograms.abs())
  if micrograms < 0 and size != grams_text(0) { "-{size}" } else { "+{size}" }
}

// The weights that are allowed, as in "0.1 to 50 g".
pub fn weights_text(heaviest: Tenths) -> Text {
  "{least_weight} to {heaviest.text().replace(".0", "")} g"
}

pub fn density_text(stock: Stock, sheet: Sheet) -> Text {
  "{stock.density(sheet)} g/m²{if stock.is_own(sheet) { ", mine" } else { "" }}"
}

pub fn title(glider: Design) -> Text {
  if glider.name.is_blank() { "My glider" } else { glider.name.trim() }
}

pub fn item_text(item: Item) -> Text { "{item.kind.label}, {item.grams} g" }

// Items of the same kind are numbered, so that they can be told apart.
pub fn item_name(placed: [Item], index: Int) -> Text {
  kind = placed[index].kind
  if placed.count(other => other.kind == kind) == 1 { return kind.label }
  "{kind.label} {placed[..index + 1].count(other => other.kind == kind)}"
}
