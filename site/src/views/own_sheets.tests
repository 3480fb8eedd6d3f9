import test_tabs { BrowserTab, css }
import ../helpers { figure, open_plank, open_trimmed, stored_design, verdict }
import ../rules/sketches { trimmed_plank }

with test_tabs

fn enter(tab: BrowserTab, sheet: Str, typed: Str) {
  tab.type("g/m² of {sheet}", typed)
  tab.press("enter")
}

test "a sheet's weight is set, marked as mine, and put back to typical" {
  tab = open_trimmed()
  tab.click("Weigh my sheets")
  expect tab.count(css(".badge", text: "mine")) == 0
  enter(tab, "Foam 3 mm", "165")
  expect tab.count(css(".badge", text: "mine")) == 1
  tab.click("Close")

  cuts: List<Text> = [
    "Wing Foam 3 mm, 165 g/m², mine 410 6.8",
    "Tail Foam 3 mm, 165 g/m², mine 60 1.0",
    "Body Balsa 3 mm 40 1.9",
  ]
  expect tab.texts(css(".stock small"))[..2] == ["165 g/m², mine", "200 g/m²"]
  expect tab.texts(css(".cuts tbody tr")) == cuts
  expect figure(tab, "Total weight") == "13.3 g" and figure(tab, "Balances at") == "135 mm"
  expect verdict(tab) == "Tail-heavy" and tab.texts(css(".fix strong")) == ["4.5 g of ballast"]
  expect tab.has_text(css(".fix p"), "5 mm from the nose, in place of the 3.6 g it has")
  expect tab.has_text(css(".fix p"), "That's 0.9 g more in total.")

  tab.click("Templates")
  expect tab.texts(css(".summary .cuts tbody tr")) == cuts

  tab.click("Design")
  tab.click("Weigh my sheets")
  tab.click("Put Foam 3 mm back to 120")
  expect tab.value("g/m² of Foam 3 mm") == "120"
  tab.click("Close")
  expect figure(tab, "Total weight") == "11.2 g" and verdict(tab) == "Balanced"
  expect stored_design(tab) == trimmed_plank() and not tab.has_text(css(".bench"), "mine")
}

test "each field sets its own sheet, to either limit, in one step of Undo" {
  (sheet, density) = (Sheet.all[each(0..6)], each(20, 2000))
  tab = open_plank([])
  tab.click("Weigh my sheets")
  enter(tab, sheet.label, "{density}")
  tab.click("Close")
  expect tab.texts(css(".stock small")) == Sheet.all.map(it => if it == sheet {
    "{density} g/m², mine"
  } else {
    "{it.grams_per_m2} g/m²"
  })

  tab.click("Undo")
  expect not tab.has_text(css(".bench"), "mine") and tab.is_disabled("Undo")
}

test "a weight that isn't allowed changes nothing, and the page says what is" {
  tab = open_trimmed()
  tab.click("Weigh my sheets")
  enter(tab, "Foam 3 mm", each("19", "2001", "120.5", "1,050", "", "light"))
  expect tab.is_visible("Foam 3 mm: Enter a whole number from 20 to 2000 g/m².")
  expect tab.value("g/m² of Foam 3 mm") == "120"
  tab.click("Close")
  expect stored_design(tab) == trimmed_plank() and tab.is_disabled("Undo")
}

fn enter_offcut(tab: BrowserTab, length: Str, width: Str, grams: Str) {
  tab.type("Length, mm", length)
  tab.type("Width, mm", width)
  tab.type("Grams", grams)
  tab.press("enter")
}

test "an offcut sets its sheet's weight, in one step of Undo" {
  tab = open_trimmed()
  tab.click("Weigh my sheets")
  enter_offcut(tab, "200", "100", "3.3")
  expect tab.value("g/m² of Foam 3 mm") == "165" and tab.count(css(".badge", text: "mine")) == 1
  expect figure(tab, "Total weight") == "13.3 g"

  enter_offcut(tab, "200", "200", "4,9")
  expect tab.value("g/m² of Foam 3 mm") == "123"
  tab.click("Close")
  tab.click("Undo")
  expect tab.texts(css(".stock small"))[0] == "165 g/m², mine"
}

test "an offcut is of the sheet that's being painted, unless another is chosen" {
  tab = open_trimmed()
  tab.click("Balsa 3 mm")
  tab.click("Weigh my sheets")
  enter_offcut(tab, "100", "50", "2,25")
  tab.type("Offcut of", "Plywood 1.5 mm")
  enter_offcut(tab, "2000", "2000", "4400")
  expect Sheet.all.map(sheet => tab.value("g/m² of {sheet.label}"))
    == ["120", "200", "300", "240", "450", "1100"]
}

test "an offcut that isn't allowed changes nothing, and the page says what is" {
  (length, width, grams, allowed) = each(
    ("100", "100", "30", "from 20 to 2000 g/m²"),
    ("100", "100", "0", "from 20 to 2000 g/m²"),
    ("2001", "100", "30", "whole millimeters, from 1 to 2000"),
    ("100", "0", "3", "whole millimeters, from 1 to 2000"),
    ("100.5", "100", "3", "whole millimeters, from 1 to 2000"),
    ("100", "100", "", "in grams"),
  )
  tab = open_trimmed()
  tab.click("Weigh my sheets")
  enter_offcut(tab, length, width, grams)
  expect tab.has_text(css(".offcut [role=alert]"), allowed)
  expect stored_design(tab) == trimmed_plank()

  enter_offcut(tab, "100", "100", "3")
  expect tab.count(css(".offcut [role=alert]")) == 0
  tab.click("Close")
  tab.click("Undo")
  expect tab.is_disabled("Undo")
}

test "the dialog fits a phone, with every button in sight" {
  tab = open_trimmed()
  tab.resize(360, 740)
  tab.click("Weigh my sheets")
  enter(tab, "Foam board 5 mm", "2000")
  form = tab.bounding_box(css(".offcut"))
  expect form.x >= 0.0 and form.x + form.width <= 360.0
  expect tab.bounding_boxes(css("dialog td button"))
    .all(it => it.x + it.width <= form.x + form.width)
}
