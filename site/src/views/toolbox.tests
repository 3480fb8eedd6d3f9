import test_tabs { css }
import ../helpers { figure, open_with }
import ../rules/sketches { Patch, at, sketch }

with test_tabs

test "a square meter of each sheet weighs what its button says" {
  // Balsa is 160 kg/m³, and birch plywood 700.
  (label, grams) = each(
    ("Foam 3 mm", 120),
    ("Foam 6 mm", 200),
    ("Foam board 5 mm", 300),
    ("Balsa 1.5 mm", 240),
    ("Balsa 3 mm", 480),
    ("Plywood 1.5 mm", 1050),
  )

  // That's two layers of 25 by 50 cells, of 4 cm² each.
  var design = sketch([Patch { part: :wing, from: at(0, 0), to: at(49, 12) }])
  design.airframe.cell_mm = 20
  design.airframe.wing.plies = 2
  tab = open_with(design)
  tab.click(label)
  tab.click("Use for the whole wing")
  expect tab.texts(css(".stock [aria-pressed=true] small")) == ["{grams} g/m²"]
  expect figure(tab, "Total weight") == "{grams}.0 g"
  expect tab.texts(css(".cuts tbody tr")) == ["Wing {label} 10000 {grams}.0"]
}

// A new sheet needs a row in the test above.
expect Sheet.all.size == 6
