import test_tabs { css }
import ../helpers { open_plank, open_with }
import ../rules/design { Design }
import ../rules/sketches { item }

with test_tabs

fn millimeters(pixels: F64) -> F64 { (pixels * 25.4 / 96.0).round() }

test "every sheet of an unstable glider says so" {
  tab = open_plank([])
  tab.click("Templates")
  expect tab.is_visible("A summary and 6 full-size sheets, for A4 or Letter.")
  expect tab.texts(css(".stamp")) == List.filled(6, "Unstable: not ready to fly")
  expect tab.has_text(css(".outcome"), "Unstable.")
}

test "a balanced glider's sheets have its ballast and no warning" {
  tab = open_plank([item(:ballast, 3.9, 0)])
  tab.click("Templates")
  expect tab.count(css(".stamp")) == 0
  expect tab.texts(css(".summary ul li")) == ["Ballast, 3.9 g: 5 mm from the nose"]
  expect tab.texts(css(".template-wing .balance-mark text"))
    == List.filled(3, "Balance here, 124 mm from the nose")
}

test "on paper, a part is full size and its marks are in their places" {
  tab = open_plank([item(:servo, 3.7, 30)])
  tab.type("Cell size", "5 mm")
  tab.set_printing(true)
  expect millimeters(tab.bounding_box(css(".template-body .ruler")).width) == 50.0

  body = tab.bounding_box(css(".template-body .material"))
  expect millimeters(body.width) == 5.0 and millimeters(body.height) == 200.0
  mark = tab.bounding_box(css(".template-body .balance-symbol"))
  expect millimeters(mark.y + mark.height / 2.0 - body.y) == 62.0
  expect tab.attribute(css(".template-body .item-mark"), "transform") == "translate(0 152.5)"
}

test "an empty mat has nothing to print" {
  tab = open_with(Design {})
  tab.click("Templates")
  expect tab.has_text(css(".templates"), "nothing to print") and tab.count(css(".paper")) == 0
}

test "a sheet gives its part's own layers and sheet, and the range round the mark" {
  tab = open_plank([])
  tab.type("Cell size", "5 mm")
  tab.type("Body layers", "3")
  tab.click("Templates")
  expect tab.texts(css(".template-body footer strong")) == ["Cut 3"]
  expect tab.texts(css(".template-body .key")) == ["Balsa 3 mm"]
  expect tab.attribute(css(".template-body .balance-mark rect"), "y") == "60.16"
  expect tab.attribute(css(".template-body .balance-mark line"), each("y1", "y2")) == "61.91"
}
