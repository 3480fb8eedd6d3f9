// What the built glider weighed and where it balanced, which stand in for its painted cells.
import json { Json }
import ./airframe { Airframe }
import ./design { Design }
import ./grid { Cell, row_count, stations_per_cell }
import ./items { Tenths, least_weight, micrograms_per_tenth }
import ./weight { Load, weigh, weigh_items }

pub const heaviest_glider: Tenths = 10_000.0

pub type BuiltGrams = Tenths where least_weight <= it <= heaviest_glider

// The built airframe without its items. `moment` is in micrograms times stations, as a Load's is.
pub data Bare is Json { grams: BuiltGrams, moment: Int }

pub fn Bare.micrograms(self) -> Int { @grams.units * micrograms_per_tenth }

// It keeps the airframe that was weighed, so that it can't be taken for another's.
pub data WeighIn { airframe: Airframe, bare: Bare }

pub type Refusal = unpainted | weightless | ahead_of_paint | behind_paint

// `rows` are the rows that have paint.
pub fn Bare.refusal(self, rows: [Int]) -> Refusal? {
  claim (result is none)
    == ((any row in rows { row * 1000 * @micrograms() <= @moment })
      and (any row in rows { @moment <= (row + 1) * 1000 * @micrograms() }))

  (some(first), some(last)) = (rows.min(), rows.max()) else return :unpainted
  if @moment < first * stations_per_cell * @micrograms() { return :ahead_of_paint }
  if @moment > (last + 1) * stations_per_cell * @micrograms() { return :behind_paint }
  none
}

// The glider, with the items that it has now, weighs `grams` and balances `from_nose` millimeters
// behind its nose.
pub fn with_weigh_in(design: Design, grams: BuiltGrams, from_nose: Int) -> Design {
  // Only the weigh-in changes, and it's of this airframe.
  claim if succeeds {
    identical(result, Design { ..design, weigh_in: result.weigh_in })
      and result.weigh_in?.airframe == design.airframe
  }

  // The glider then weighs and balances as was entered.
  spec micrograms = grams.units * 100_000
  spec entered = micrograms * design.airframe.nose()
    + (micrograms * from_nose * 1000).floor_div(design.airframe.cell_mm)
  claim if succeeds {
    if weigh(result) returns load { load.micrograms == micrograms and load.moment == entered }
  }

  // It's taken just when the bare airframe has weight, and has paint at or ahead of its balance
  // point and at or behind it.
  spec bare_weight = micrograms - design.items.sum(item => item.grams.units * 100_000)
  spec bare_moment =
    entered - design.items.sum(item => item.grams.units * 100_000 * (item.cell.row * 1000 + 500))
  claim succeeds
    == (bare_weight > 0
      and (any cell: Cell {
        design.airframe.covers(cell) and cell.row * 1000 * bare_weight <= bare_moment
      })
      and (any cell: Cell {
        design.airframe.covers(cell) and bare_moment <= (cell.row + 1) * 1000 * bare_weight
      }))

  frame = design.airframe
  rows = frame.cells().map(cell => Int(cell.row))
  if rows.is_empty() { fail Refusal.unpainted }

  carried = weigh_items(design.items)
  bare_tenths = grams.units - design.items.sum(item => item.grams.units)
  if bare_tenths <= 0 { fail Refusal.weightless }

  // Every item is on the mat, so only the airframe could balance the glider off it. The moment of
  // such a distance might overflow.
  proof beyond_mat(micrograms, from_nose, frame.cell_mm)
  prove 0 <= carried.moment <= 60_000 * carried.micrograms
  if from_nose < -row_count * frame.cell_mm { fail Refusal.ahead_of_paint }
  if from_nose > row_count * frame.cell_mm { fail Refusal.behind_paint }

  total = grams.units * micrograms_per_tenth
  moment = total * frame.nose() + moment_at(total, from_nose, frame.cell_mm) - carried.moment
  bare = Bare { grams: Tenths.units(bare_tenths), moment }
  prove bare.micrograms() == bare_weight and bare.moment == bare_moment
  prove every cell: Cell {
    if frame.covers(cell) { rows.has(cell.row) }
  }

  if bare.refusal(rows) is some(refusal) { fail refusal }
  Design { ..design, weigh_in: WeighIn { airframe: frame, bare } }
}

// This rounds down by less than a microgram at one station, which is too little to tip any
// comparison, since weighed gliders come in tenths of a gram. It divides in two steps to stay
// below 2^53.
fn moment_at(micrograms: Int, millimeters: Int, cell_mm: airframe.CellSize) -> Int {
  require micrograms >= 0
  claim result == (micrograms * millimeters * 1000).floor_div(cell_mm)

  scaled = millimeters * stations_per_cell
  micrograms * scaled.floor_div(cell_mm) + micrograms * scaled.floor_mod(cell_mm) / cell_mm
}

proof fn beyond_mat(micrograms: Int, millimeters: Int, cell_mm: airframe.CellSize) {
  require micrograms >= 100_000

  spec moment = (micrograms * millimeters * 1000).floor_div(cell_mm)
  claim if millimeters < -60 * cell_mm { moment < -60_000 * micrograms }
  claim if millimeters > 60 * cell_mm { moment > 60_000 * micrograms }
}
