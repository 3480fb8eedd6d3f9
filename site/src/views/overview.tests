import test_tabs { css, open_tab }
import ../helpers { open_plank, open_with }
import ../rules/design { Design, Margin }
import ../rules/sketches { Patch, at, item, plank, sketch, trimmed_plank }
import ../rules/weigh_in { with_weigh_in }

with test_tabs

test "the Sparrow's drawing marks where it balances and the aim, and says which is which" {
  tab = open_tab("/")
  tab.click("Templates")
  expect tab.texts(css(".overview .aim text")) == ["Aim here", "187 to 194 mm"]
  expect tab.texts(css(".overview .actual text")) == ["Balances here", "237 mm"]
  expect tab.attribute(css(".overview"), "aria-label")
    == "The whole glider. It balances at 237 mm, and the aim is 187 to 194 mm."
}

test "the band is drawn over the range, and the symbol where the glider balances" {
  (design, balance) = each((plank(), 185.0), (with_weigh_in(trimmed_plank(), 13.0, 142), 142.0))
  tab = open_with(design)
  tab.set_printing(true)

  // The body runs for 400 mm from the nose.
  body = tab.bounding_box(css(".overview .part-body .material"))
  band = tab.bounding_box(css(".overview .aim rect"))
  symbol = tab.bounding_box(css(".overview .balance-symbol"))
  edges = [band.y, band.y + band.height, symbol.y + symbol.height / 2.0]
  expect edges.map(y => (400.0 * (y - body.y) / body.height).round()) == [124.0, 131.0, balance]
}

test "both marks and their labels are inside the drawing, wherever they fall" {
  // This wing is 600 mm long and neutral at 20 mm, so the aim is 157 mm ahead of it.
  slab = sketch([Patch { part: :wing, from: at(0, 0), to: at(59, 3) }])
  var wide = sketch([Patch { part: :wing, from: at(55, 0), to: at(58, 40) }])
  wide.airframe.cell_mm = 20
  tab = open_with(
    each(
      Design { ..slab, margin: Margin { low: 29, high: 30 } },
      Design { ..plank(), items: [item(:motor, 1000.0, 59)] },
      Design { ..wide, items: [item(:motor, 1000.0, 0)] },
      wide,
    )
  )
  tab.set_printing(true)
  frame = tab.bounding_box(css(".overview"))
  boxes = tab.bounding_boxes(css(".overview :is(.aim, .actual)"))
  expect boxes.size == 2
  for box in boxes {
    expect frame.x <= box.x and box.x + box.width <= frame.x + frame.width
    expect frame.y <= box.y and box.y + box.height <= frame.y + frame.height
  }
}
