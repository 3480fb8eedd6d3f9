import ./airframe { CellSize, Part }
import ./balance { verdict }
import ./design { Margin }
import ./items { Grams, Item }
import ./sketches { Patch, at, item, plank, plank_wing, sketch, trimmed_plank }
import ./weight { weigh_on_paper }

fn refusal_of(design: Design, grams: BuiltGrams, from_nose: Int) -> Refusal? {
  _ = with_weigh_in(design, grams, from_nose) catch refusal { return refusal }
  none
}

test "taking the items away leaves the bare airframe" {
  // 13 g × 142 mm − 3.6 g × 5 mm is 1828 g mm.
  design = with_weigh_in(trimmed_plank(), 13.0, 142)
  expect design.weighed() == Bare { grams: 9.4, moment: 182_800_000_000 }
  expect weigh(design) == Load { micrograms: 13_000_000, moment: 184_600_000_000 }
  expect weigh_on_paper(design) == weigh(trimmed_plank()) and verdict(design) == :unstable
}

expect refusal_of(Design { items: [item(:servo, 3.7, 5)] }, 9.0, 55) == :unpainted
expect refusal_of(trimmed_plank(), each(0.1, 3.6), 127) == :weightless
expect refusal_of(trimmed_plank(), 11.2, each(1, -601, -9_007_199_254_740_991)) == :ahead_of_paint
expect refusal_of(trimmed_plank(), 11.2, each(274, 601, 9_007_199_254_740_991)) == :behind_paint
expect refusal_of(trimmed_plank(), 11.2, each(2, 273)) is none

test "a weigh-in may balance exactly on the edge of the paint, at any scale" (cell_mm: CellSize) {
  var design = sketch([plank_wing])
  design.airframe.cell_mm = cell_mm
  expect [-1, 0, 10 * cell_mm, 10 * cell_mm + 1].map(mm => refusal_of(design, 10_000.0, mm))
    == [some(:ahead_of_paint), none, none, some(:behind_paint)]
}

test "loose paint ahead of the nose is paint, though distances aren't measured from it" {
  design = sketch([plank_wing, Patch { part: :body, from: at(2, 0), to: at(2, 0) }])
  expect [-81, -80].map(mm => refusal_of(design, 5.0, mm)) == [some(:ahead_of_paint), none]
  expect weigh(with_weigh_in(design, 5.0, 20)).center() == 12_000.0
}

type Light = Grams where it <= 20.0
type Gear = List<(Light, grid.Row)> where it.size <= 4
type Reach = Int where -50 <= it <= 500
type Reading = BuiltGrams where it <= 200.0

// This model counts in tenths of a gram and half millimeters from the mat's top, and never divides.
test "a weigh-in is taken just when the bare airframe would balance on its paint" (
  gear: Gear,
  grams: Reading,
  from_nose: Reach,
  cell_mm: CellSize,
) {
  var design = sketch([plank_wing, Patch { part: :body, from: at(5, 0), to: at(44, 0) }])
  design.airframe.cell_mm = cell_mm
  design.items = gear.map(((weight, row)) => item(:servo, weight, row))

  bare = grams.units - gear.sum(((weight, _)) => weight.units)
  moment = grams.units * 2 * (5 * cell_mm + from_nose)
    - gear.sum(((weight, row)) => weight.units * (2 * row + 1) * cell_mm)
  is_allowed = bare > 0 and 10 * cell_mm * bare <= moment <= 90 * cell_mm * bare
  expect (refusal_of(design, grams, from_nose) is none) == is_allowed
}

test "a weigh-in counts for no other paint, layers or cell size" {
  var design = with_weigh_in(trimmed_plank(), 13.0, 142)
  part = Part.all[each(0..3)]
  match each("paint", "layers", "size") {
    "paint" => design.airframe.layer(part).paint(at(10, 0), :plywood)
    "layers" => design.airframe.layer(part).plies = 2
    else => design.airframe.cell_mm = 11
  }

  expect weigh(design) == weigh_on_paper(design)
  expect design.end_stale_weigh_in() and design.weigh_in is none
}

test "a weigh-in outlasts a new name, range or sheet" {
  weighed = with_weigh_in(trimmed_plank(), 13.0, 142)
  var design = Design { ..weighed, name: "Plank", margin: Margin { low: 2, high: 30 } }
  design.stock.set(:thin_foam, 165)
  expect not design.end_stale_weigh_in() and weigh(design) == weigh(weighed)
}
