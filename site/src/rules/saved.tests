import ./sketches { Patch, at, item, plank, sketch }

test "a glider reads back as it was saved" (
  name: Text,
  patches: List<Patch>,
  items: SavedItems,
  margin: Margin,
  cell_mm: CellSize,
  plies: Plies,
  stock: Stock,
) {
  var design = Design { ..sketch(patches), name, items, margin, stock }
  design.airframe.cell_mm = cell_mm
  design.airframe.tail.plies = plies
  expect json.decode<SavedGlider>(json.encode(SavedGlider(design))).restore() == design
}

// A round trip wouldn't notice two letters that were swapped, which would reweigh old gliders.
test "a file that's already been saved keeps its meaning" {
  text = """
    \{"name":"Old","cell_mm":7,"margin":\{"low":4,"high":9},
    "items":[\{"kind":"servo","grams":3.7,"cell":\{"row":2,"column":-1}}],
    "wing":\{"plies":1,"rows":["","fFP.bBW"]},
    "tail":\{"plies":2,"rows":["f"]},
    "body":\{"plies":3,"rows":[]}}
    """
  design = json.decode<SavedGlider>(text).restore()
  frame = design.airframe
  expect List.filled_by(7, column => frame.wing.at(at(1, column))?.name else "bare")
    == ["thin_foam", "thick_foam", "foam_board", "bare", "thin_balsa", "thick_balsa", "plywood"]
  expect frame.tail.cells() == [at(0, 0)] and frame.body.cells() == []
  expect [frame.cell_mm, frame.wing.plies, frame.tail.plies, frame.body.plies] == [7, 1, 2, 3]
  expect design.items == [item(:servo, 3.7, 2, column: -1)]
  expect design.name == "Old" and design.margin == Margin { low: 4, high: 9 }
  expect design.stock == Stock()
}

test "a file with a value that's out of range is refused" {
  text = json.encode(SavedGlider(Design { ..plank(), items: [item(:servo, 3.7, 15)] }))
  (good, bad) = each(
    (`"cell_mm":10`, `"cell_mm":0`),
    (`"low":8`, `"low":15`),
    (`"low":8`, `"low":-5`),
    (`3.7`, `-3.7`),
    (`"row":15`, `"row":60`),
    (`"B"`, `"?"`),
    (`"fff`, `"ffffffffffffffffffffffffff`),
    (`"rows":[`, `"rows":["",`),
  )
  expect json.try_decode<SavedGlider>(text.replace(good, bad)) is none
}

test "a file with a sheet that the page wouldn't allow is refused" {
  var design = plank()
  design.stock.set(:thin_foam, 165)
  text = json.encode(SavedGlider(design))
  own = `{"sheet":"thin_foam","grams_per_m2":165}`
  expect text.contains(`"sheets":[` + own + "]")

  (good, bad) = each(
    ("165", "19"),
    ("165", "2001"),
    ("165", "165.5"),
    ("thin_foam", "lead"),
    (own, "{own},{own}"),
  )
  expect json.try_decode<SavedGlider>(text.replace(good, bad)) is none
}
