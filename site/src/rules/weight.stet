// Weights are whole micrograms, which is what grams per square meter times square millimeters
// gives. So nothing is rounded.
import ./airframe { Airframe, CellSize }
import ./design { Design }
import ./grid { Row, last_column }
import ./items { Item }
import ./layer { HalfRow, Layer }
import ./materials { Sheet }
import ./stock { Stock }

// `moment` is the sum of each weight times its station.
pub data Load { micrograms: Int = 0, moment: Int = 0 }

pub fn load_at(row: Row, micrograms: Int) -> Load {
  Load { micrograms, moment: micrograms * grid.station_of(row) }
}

pub fn Load.plus(self, other: Load) -> Load {
  Load { micrograms: @micrograms + other.micrograms, moment: @moment + other.moment }
}

fn Load.times(self, factor: Int) -> Load {
  Load { micrograms: @micrograms * factor, moment: @moment * factor }
}

// The station at which the load balances.
pub fn Load.center(self) -> F64? {
  if @micrograms == 0 { none } else { F64(@moment) / F64(@micrograms) }
}

// The glider as it was weighed, if it has been, with the items that it has now.
pub fn weigh(design: Design) -> Load {
  // A weigh-in counts just for the airframe that was weighed, and each item counts once on top.
  claim if design.weigh_in is some(taken) and taken.airframe == design.airframe {
    result.micrograms
        == (taken.bare.grams.units + design.items.sum(item => item.grams.units)) * 100_000
      and result.moment
        == taken.bare.moment
          + design.items.sum(item => item.grams.units * 100_000 * (item.cell.row * 1000 + 500))
  } else {
    result == weigh_on_paper(design)
  }

  weigh_bare(design).plus(weigh_items(design.items))
}

// The airframe without any of its items.
pub fn weigh_bare(design: Design) -> Load {
  bare = design.weighed() else return weigh_airframe(design.airframe, design.stock)
  Load { micrograms: bare.micrograms(), moment: bare.moment }
}

pub fn weigh_on_paper(design: Design) -> Load {
  // Every painted cell and every item is counted exactly once.
  claim result.micrograms
    == weight_of_cells(design.airframe.wing, design.airframe.cell_mm, design.stock)
      + weight_of_cells(design.airframe.tail, design.airframe.cell_mm, design.stock)
      + weight_of_cells(design.airframe.body, design.airframe.cell_mm, design.stock)
      + design.items.sum(item => item.grams.units * 100_000)

  // Each of them bears down at the middle of its own row.
  claim result.moment
    == moment_of_cells(design.airframe.wing, design.airframe.cell_mm, design.stock)
      + moment_of_cells(design.airframe.tail, design.airframe.cell_mm, design.stock)
      + moment_of_cells(design.airframe.body, design.airframe.cell_mm, design.stock)
      + design.items.sum(item => item.grams.units * 100_000 * (item.cell.row * 1000 + 500))

  weigh_airframe(design.airframe, design.stock).plus(weigh_items(design.items))
}

pub fn weigh_items(items: [Item]) -> Load {
  Load {
    micrograms: items.sum(item => item.micrograms()),
    moment: items.sum(item => item.micrograms() * grid.station_of(item.cell.row)),
  }
}

pub fn weigh_airframe(airframe: Airframe, stock: Stock) -> Load {
  wing = weigh_layer(airframe.wing, airframe.cell_mm, stock)
  tail = weigh_layer(airframe.tail, airframe.cell_mm, stock)
  body = weigh_layer(airframe.body, airframe.cell_mm, stock)
  wing.plus(tail).plus(body)
}

pub fn weigh_layer(layer: Layer, cell_mm: CellSize, stock: Stock) -> Load {
  claim result.micrograms == weight_of_cells(layer, cell_mm, stock)
  claim result.moment == moment_of_cells(layer, cell_mm, stock)

  var load = Load {}
  for row, half in layer.rows { load = load.plus(load_at(row, row_density(half, stock))) }

  load.times(cell_mm * cell_mm * layer.plies)
}

// Each cell of a half stands for two, except the one on the center line.
fn row_density(half: HalfRow, stock: Stock) -> Int {
  claim result == tip_to_tip(half, last_column, stock)

  proof halves_match(half, last_column, stock)
  density(half[0], stock) + 2 * half[1..].sum(sheet => density(sheet, stock))
}

fn density(sheet: Sheet?, stock: Stock) -> Int { stock.density(sheet else return 0) }

// What a part weighs if each of its cells is put on the scales in turn.
spec fn weight_of_cells(layer: Layer, cell_mm: CellSize, stock: Stock) -> Int {
  layer.rows.sum(half => tip_to_tip(half, last_column, stock)) * (cell_mm * cell_mm * layer.plies)
}

spec fn moment_of_cells(layer: Layer, cell_mm: CellSize, stock: Stock) -> Int {
  range_list(0, layer.rows.size)
      .sum(row => tip_to_tip(layer.rows[row], last_column, stock) * (row * 1000 + 500))
    * (cell_mm * cell_mm * layer.plies)
}

// Visits each column once, from `reach` on the left to `reach` on the right.
spec fn tip_to_tip(half: HalfRow, reach: Int, stock: Stock) -> Int {
  range_list(-reach, reach + 1).sum(column => match half.get(column.abs()) {
    some(some(sheet)) => stock.density(sheet)
    else => 0
  })
}

proof fn halves_match(half: HalfRow, reach: Int, stock: Stock) {
  require 0 <= reach <= last_column
  claim tip_to_tip(half, reach, stock)
    == density(half[0], stock) + 2 * half[1..reach + 1].sum(sheet => density(sheet, stock))

  if reach > 0 { halves_match(half, reach - 1, stock) }
}
