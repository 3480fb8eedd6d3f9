// What the built glider weighed and where it balanced, which stand in for its painted cells.
import json { Json }
import ./airframe { Airframe }
import ./design { Design }
import ./grid { row_count, stations_per_cell }
import ./items { Tenths, micrograms_per_tenth }
import ./weight { Load, weigh, weigh_items }

pub type BuiltGrams = Tenths where 0.1 <= it <= 10_000.0

// The built airframe without its items. `moment` is in micrograms times stations, as a Load's is.
pub data Bare is Json { grams: BuiltGrams, moment: Int }

pub fn Bare.micrograms(self) -> Int { @grams.units * micrograms_per_tenth }

// It keeps the airframe that was weighed, so that it can't be taken for another's.
pub data WeighIn { airframe: Airframe, bare: Bare }

pub type Refusal = unpainted | weightless | ahead_of_paint | behind_paint

// `rows` are the rows that have paint.
pub fn Bare.refusal(self, rows: [Int]) -> Refusal? {
  (some(first), some(last)) = (rows.min(), rows.max()) else return :unpainted
  if @moment < first * stations_per_cell * @micrograms() { return :ahead_of_paint }
  if @moment > (last + 1) * stations_per_cell * @micrograms() { return :behind_paint }
  none
}

// The glider, with the items that it has now, weighs `grams` and balances `from_nose` millimeters
// behind its nose.
pub fn with_weigh_in(design: Design, grams: BuiltGrams, from_nose: Int) -> Design {
  frame = design.airframe
  rows = frame.cells().map(cell => Int(cell.row))
  if rows.is_empty() { fail Refusal.unpainted }

  carried = weigh_items(design.items)
  bare_tenths = grams.units - design.items.sum(item => item.grams.units)
  if bare_tenths <= 0 { fail Refusal.weightless }

  // Every item is on the mat, so only the airframe could balance the glider off it. The moment of
  // such a distance might overflow.
  if from_nose < -row_count * frame.cell_mm { fail Refusal.ahead_of_paint }
  if from_nose > row_count * frame.cell_mm { fail Refusal.behind_paint }

  total = grams.units * micrograms_per_tenth
  moment = total * frame.nose() + moment_at(total, from_nose, frame.cell_mm) - carried.moment
  bare = Bare { grams: Tenths.units(bare_tenths), moment }
  if bare.refusal(rows) is some(refusal) { fail refusal }
  Design { ..design, weigh_in: WeighIn { airframe: frame, bare } }
}

// This rounds down by less than a microgram at one station, which is too little to tip any
// comparison, since weighed gliders come in tenths of a gram. It divides in two steps to stay
// below 2^53.
fn moment_at(micrograms: Int, millimeters: Int, cell_mm: airframe.CellSize) -> Int {
  scaled = millimeters * stations_per_cell
  micrograms * scaled.floor_div(cell_mm) + micrograms * scaled.floor_mod(cell_mm) / cell_mm
}
