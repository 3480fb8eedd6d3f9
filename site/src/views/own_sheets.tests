import test_tabs { BrowserTab, css }
import ../helpers { figure, open_plank, open_trimmed, stored_design, verdict }
import ../rules/sketches { trimmed_plank }

with test_tabs

fn enter(tab: BrowserTab, sheet: Str, typed: Str) {
  tab.type("g/m² of {sheet}", typed)
  tab.press("enter")
}

test "a sheet's weight is set, marked as mine, and put back to typical" {
  tab = open_trimmed()
  tab.click("Weigh my sheets")
  expect tab.count(css(".badge", text: "mine")) == 0
  enter(tab, "Foam 3 mm", "165")
  expect tab.count(css(".badge", text: "mine")) == 1
  tab.click("Close")

  cuts: List<Text> = [
    "Wing Foam 3 mm, 165 g/m², mine 410 6.8",
    "Tail Foam 3 mm, 165 g/m², mine 60 1.0",
    "Body Balsa 3 mm 40 1.9",
  ]
  expect tab.texts(css(".stock small"))[..2] == ["165 g/m², mine", "200 g/m²"]
  expect tab.texts(css(".cuts tbody tr")) == cuts
  expect figure(tab, "Total weight") == "13.3 g" and figure(tab, "Balances at") == "135 mm"
  expect verdict(tab) == "Tail-heavy" and tab.texts(css(".fix strong")) == ["4.5 g of ballast"]

  tab.click("Templates")
  expect tab.texts(css(".summary .cuts tbody tr")) == cuts

  tab.click("Design")
  tab.click("Weigh my sheets")
  tab.click("Typical Foam 3 mm")
  expect tab.value("g/m² of Foam 3 mm") == "120"
  tab.click("Close")
  expect figure(tab, "Total weight") == "11.2 g" and verdict(tab) == "Balanced"
  expect stored_design(tab) == trimmed_plank() and not tab.has_text(css(".bench"), "mine")
}

test "each field sets its own sheet, to either limit, in one step of Undo" {
  (sheet, density) = (Sheet.all[each(0..6)], each(20, 2000))
  tab = open_plank([])
  tab.click("Weigh my sheets")
  enter(tab, sheet.label, "{density}")
  tab.click("Close")
  expect tab.texts(css(".stock small")) == Sheet.all.map(it => if it == sheet {
    "{density} g/m², mine"
  } else {
    "{it.grams_per_m2} g/m²"
  })

  tab.click("Undo")
  expect not tab.has_text(css(".bench"), "mine") and tab.is_disabled("Undo")
}

test "a weight that isn't allowed changes nothing, and the page says what is" {
  tab = open_trimmed()
  tab.click("Weigh my sheets")
  enter(tab, "Foam 3 mm", each("19", "2001", "120.5", "1,050", "", "light"))
  expect tab.is_visible("Foam 3 mm: Enter a whole number from 20 to 2000 g/m².")
  expect tab.value("g/m² of Foam 3 mm") == "120"
  tab.click("Close")
  expect stored_design(tab) == trimmed_plank() and tab.is_disabled("Undo")
}

test "the browser's Print command takes in a sheet's weight that's still being typed" {
  tab = open_trimmed()
  tab.click("Weigh my sheets")
  tab.type("g/m² of Foam 3 mm", "165")
  tab.set_printing(true)
  expect tab.texts(css(".outcome strong")) == ["Tail-heavy."] and tab.count(css("dialog")) == 0
}
