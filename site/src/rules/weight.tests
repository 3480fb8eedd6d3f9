import ./airframe { Part }
import ./layer { Plies }
import ./sketches { Patch, at, item, plank, sketch }

expect weigh(Design {}).center() is none

test "a cell on the center line weighs half as much as a mirrored pair" {
  center = sketch([Patch { part: :wing, from: at(5, 0), to: at(5, 0) }])
  pair = sketch([Patch { part: :wing, from: at(5, 40), to: at(5, 40) }])
  expect weigh(center).micrograms == 12_000
  expect weigh(pair).micrograms == 24_000
}

test "the plank weighs and balances as worked out by hand" {
  // The moments are 738, 273.6 and 384 gram millimeters.
  expect weigh(plank()) == Load { micrograms: 7_560_000, moment: 139_560_000_000 }
}

test "a sheet of one's own changes the weight of its cells alone" {
  // The wing and tail have 470 cells of foam, which gain 4.5 mg each.
  var design = plank()
  design.stock.set(:thin_foam, 165)
  design.stock.set(:plywood, 2000)
  expect weigh(design).micrograms == 9_675_000
}

test "an item counts once, on the center line, beside it or off the model" {
  design = Design { ..plank(), items: [item(:servo, 3.7, 15, column: each(0, -5, 39))] }
  expect weigh(design).micrograms == 11_260_000
}

test "the load is that of each cell and item, taken one at a time" (
  patches: List<Patch>,
  items: List<Item>,
  cell_mm: CellSize,
  plies: Plies,
  stock: Stock,
) {
  var design = Design { ..sketch(patches), items, stock }
  design.airframe.cell_mm = cell_mm
  design.airframe.body.plies = plies

  var weights = items.map(it => (it.grams.units * 100_000, it.cell.row))
  for part in Part.all {
    layer = design.airframe.layer(part)
    for cell in layer.cells() {
      sheet = layer.at(cell) else panic("it's listed as painted")
      weights.push((stock.density(sheet) * cell_mm * cell_mm * layer.plies, cell.row))
    }
  }

  expect weigh(design) == Load {
    micrograms: weights.sum(((weight, _)) => weight),
    moment: weights.sum(((weight, row)) => weight * (row * 1000 + 500)),
  }
}
