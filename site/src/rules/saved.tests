import ./sketches { Patch, item, plank, sketch }

test "a glider reads back as it was saved" (
  name: Text,
  patches: List<Patch>,
  items: SavedItems,
  margin: Margin,
  cell_mm: CellSize,
  plies: Plies,
) {
  var design = Design { ..sketch(patches), name, items, margin }
  design.airframe.cell_mm = cell_mm
  design.airframe.tail.plies = plies
  expect json.decode<SavedGlider>(json.encode(SavedGlider(design))).restore() == design
}

test "a file with a value that's out of range is refused" {
  text = json.encode(SavedGlider(Design { ..plank(), items: [item(:servo, 3.7, 15)] }))
  (good, bad) = each(
    (`"cell_mm":10`, `"cell_mm":0`),
    (`"low":8`, `"low":15`),
    (`"low":8`, `"low":-5`),
    (`3.7`, `-3.7`),
    (`"row":15`, `"row":60`),
    (`"B"`, `"?"`),
    (`"fff`, `"ffffffffffffffffffffffffff`),
    (`"rows":[`, `"rows":["",`),
  )
  expect json.try_decode<SavedGlider>(text.replace(good, bad)) is none
}
