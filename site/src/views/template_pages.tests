import test_tabs { BrowserTab, css }
import ../helpers { open_plank, open_with }
import ../rules/sketches { Patch, at, item, plank_wing, sketch }

with test_tabs

// Sheets count from 1, after the summary.
fn on_sheet(tab: BrowserTab, sheet: Int, selector: Str, names: [Str]) -> Text {
  target = css(".paper:nth-of-type({sheet + 1}) {selector}")
  names.map(name => tab.attribute(target, name) else "none").join(" ")
}

test "each sheet shows its own tile with a border, and says where it goes" {
  tab = open_plank([])
  tab.click("Templates")
  expect tab.texts(css(".paper header h3")) == [
    "Wing: row 1, column 1",
    "Wing: row 1, column 2",
    "Wing: row 1, column 3",
    "Tail: row 1, column 1",
    "Body: row 1, column 1",
    "Body: row 2, column 1",
  ]

  // Each part is centered on its tiles.
  for i, (left, top) in [(-255, 48), (-85, 48), (85, 48), (-85, 278), (-85, -5), (-85, 200)] {
    expect on_sheet(tab, i + 1, ".tile", ["viewBox"]) == "{left - 5} {top - 5} 180 215"
    expect on_sheet(tab, i + 1, ".join", ["x", "y", "width", "height"]) == "{left} {top} 170 205"
    expect on_sheet(tab, i + 1, ".balance-mark line", ["x1", "x2"]) == "{left} {left + 170}"
    expect on_sheet(tab, i + 1, ".balance-mark rect", ["x", "y", "width"]) == "{left} 123.66 170"
    expect on_sheet(tab, i + 1, ".balance-mark rect", ["height"]).to_float()?.to_fixed(2) == "7.00"
  }
}

test "a balance mark that's ahead of the wing is still on the wing's sheet" {
  var design = sketch([
    Patch { part: :tail, from: at(0, 0), to: at(3, 7) },
    Patch { part: :wing, from: at(40, 0), to: at(49, 20) },
    Patch { part: :body, from: at(0, 0), to: at(49, 0) },
  ])
  design.airframe.cell_mm = 5
  tab = open_with(design)
  tab.click("Templates")

  // The lattice's neutral point is at 183.2 mm, and the mark is 5.75 mm ahead of it. So the tile is
  // centered on the stretch from 176 mm to the wing's back edge, at 250.
  expect tab.texts(css(".template-wing .balance-mark text"))
    == List.filled(2, "Balance here, 177 mm from the nose")
  expect on_sheet(tab, 1, ".join", ["y"]) == "111"
}

test "a sheet outlines its own part, dots the others, and marks each item with its weight" {
  tab = open_plank([item(:servo, 9.5, 15, column: -3)])
  tab.click("Templates")
  expect on_sheet(tab, 2, ".edge", ["d"]) == "M20.5 10L20.5 20L-20.5 20L-20.5 10Z"
  expect on_sheet(tab, 2, ".neighbor:nth-of-type(2)", ["d"]) == "M7.5 36L7.5 40L-7.5 40L-7.5 36Z"
  expect on_sheet(tab, 2, ".neighbor:nth-of-type(3)", ["d"]) == "M0.5 0L0.5 40L-0.5 40L-0.5 0Z"
  expect on_sheet(tab, 2, ".item-mark", ["transform"]) == "translate(-30 155)"
  expect tab.texts(css(".template-tail .item-mark")) == ["Servo, 9.5 g"]
}

test "a part of two sheets shows where the second goes" {
  spar = Patch { part: :wing, sheet: :thin_balsa, from: at(10, 0), to: at(11, 20) }
  tab = open_with(sketch([plank_wing, spar]))
  tab.click("Templates")
  expect on_sheet(tab, 1, ".material.thin_balsa", ["d"]) == "M20.5 10L20.5 12L-20.5 12L-20.5 10Z"
  expect tab.texts(css(".paper:nth-of-type(2) .key")) == ["Foam 3 mm", "Balsa 1.5 mm"]
}
