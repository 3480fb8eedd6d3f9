import ./sketches { Patch, at, item, plank, plank_wing, sketch, trimmed_plank }
import ./weigh_in { BuiltGrams, with_weigh_in }

test "a glider reads back as it was saved" (
  name: Text,
  patches: List<Patch>,
  items: SavedItems,
  margin: Margin,
  cell_mm: CellSize,
  plies: Plies,
  stock: Stock,
  coin: Coin?,
) {
  var design = Design { ..sketch(patches), name, items, margin, stock, coin }
  design.airframe.cell_mm = cell_mm
  design.airframe.tail.plies = plies
  expect json.decode<SavedGlider>(json.encode(SavedGlider(design))).restore() == design
}

// A round trip wouldn't notice two letters that were swapped, which would reweigh old gliders.
test "a file that's already been saved keeps its meaning" {
  text = """
    \{"name":"Old","cell_mm":7,"margin":\{"low":4,"high":9},
    "items":[\{"kind":"servo","grams":3.7,"cell":\{"row":2,"column":-1}}],
    "wing":\{"plies":1,"rows":["","fFP.bBW"]},
    "tail":\{"plies":2,"rows":["f"]},
    "body":\{"plies":3,"rows":[]}}
    """
  design = json.decode<SavedGlider>(text).restore()
  frame = design.airframe
  expect List.filled_by(7, column => frame.wing.at(at(1, column))?.name else "unpainted") == [
    "thin_foam", "thick_foam", "foam_board", "unpainted", "thin_balsa", "thick_balsa", "plywood",
  ]
  expect frame.tail.cells() == [at(0, 0)] and frame.body.cells() == []
  expect [frame.cell_mm, frame.wing.plies, frame.tail.plies, frame.body.plies] == [7, 1, 2, 3]
  expect design.items == [item(:servo, 3.7, 2, column: -1)]
  expect design.name == "Old" and design.margin == Margin { low: 4, high: 9 }
  expect design.stock == Stock() and design.weigh_in is none and design.coin is none
}

test "a file with a value that's out of range is refused" {
  text = json.encode(SavedGlider(Design { ..plank(), items: [item(:servo, 3.7, 15)] }))
  (good, bad) = each(
    (`"cell_mm":10`, `"cell_mm":0`),
    (`"low":8`, `"low":15`),
    (`"low":8`, `"low":-5`),
    (`3.7`, `-3.7`),
    (`"row":15`, `"row":60`),
    (`"B"`, `"?"`),
    (`"fff`, `"ffffffffffffffffffffffffff`),
    (`"rows":[`, `"rows":["",`),
  )
  expect json.try_decode<SavedGlider>(text.replace(good, bad)) is none
}

test "a file with a sheet that the page wouldn't allow is refused" {
  var design = plank()
  design.stock.set(:thin_foam, 165)
  text = json.encode(SavedGlider(design))
  own = `{"sheet":"thin_foam","grams_per_m2":165}`
  expect text.contains(`"sheets":[` + own + "]")

  (good, bad) = each(
    ("165", "19"),
    ("165", "2001"),
    ("165", "165.5"),
    ("thin_foam", "lead"),
    (own, "{own},{own}"),
  )
  expect json.try_decode<SavedGlider>(text.replace(good, bad)) is none
}

test "a file with a coin that the page would refuse can't be read" {
  text = json.encode(SavedGlider(Design { ..plank(), coin: 1.2 }))
  expect text.contains(`"coin":1.2`)
  bad = each("0", "-1.2", "50.1", "2.55", `"penny"`)
  expect json.try_decode<SavedGlider>(text.replace(`"coin":1.2`, `"coin":` + bad)) is none
}

type FromNose = Int where -100 <= it <= 600

test "a weigh-in reads back, whatever has become of the items since" (
  patches: List<Patch>,
  cell_mm: CellSize,
  grams: BuiltGrams,
  from_nose: FromNose,
  later: SavedItems,
) {
  var design = Design { ..sketch([plank_wing] + patches), items: [item(:servo, 3.7, 15)] }
  design.airframe.cell_mm = cell_mm
  design = with_weigh_in(design, grams, from_nose) catch _ { return }
  design.items = later
  expect json.decode<SavedGlider>(json.encode(SavedGlider(design))).restore() == design
}

test "a weigh-in isn't saved with paint that wasn't weighed" {
  var design = with_weigh_in(trimmed_plank(), 13.0, 142)
  design.airframe.wing.paint(at(20, 0), :thin_foam)
  expect SavedGlider(design).restore().weigh_in is none
}

// Only rows 1 and 3 have paint, so a bare gram may have a moment from 1e9 to 4e9.
fn file_with(weighed: Str, letter: Str = "f") -> Text {
  """
    \{"name":"","cell_mm":7,"margin":\{"low":4,"high":9},"items":[],
    "wing":\{"plies":1,"rows":["..",".{letter}"]},
    "tail":\{"plies":1,"rows":[]},
    "body":\{"plies":1,"rows":["","","","{letter}","."]},
    "weighed":\{{weighed}}}
    """
}

test "a saved weigh-in may be on either edge of the paint" {
  moment = each(1_000_000_000, 4_000_000_000)
  design = json.decode<SavedGlider>(file_with(`"grams":1.0,"moment":` + "{moment}")).restore()
  expect design.weighed() == Bare { grams: 1.0, moment }
}

test "a file with a weigh-in that the page would have refused can't be read" {
  text = each(
    file_with(`"grams":1.0,"moment":999999999`),
    file_with(`"grams":1.0,"moment":4000000001`),
    file_with(`"grams":1.0,"moment":90000000000000000000`),
    file_with(`"grams":1.0,"moment":2000000000`, letter: "."),
    file_with(`"grams":0.0,"moment":0`),
    file_with(`"grams":-1.0,"moment":-2000000000`),
    file_with(`"grams":1.05,"moment":2000000000`),
    file_with(`"grams":10000.1,"moment":20000000000000`),
    file_with(`"grams":1.0`),
  )
  expect json.try_decode<SavedGlider>(text) is none
}
