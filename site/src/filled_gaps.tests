// What the page shows of a glider whose body fills a gap in its wing or tail.
import test_tabs { BrowserTab, css }
import ./helpers { figure, open_with, reading, verdict }
import ./rules/design { Design }
import ./rules/sketches { Patch, at, booms, item, plank_body, plank_tail, plank_wing, sketch }

with test_tabs

// Its wing is painted from the body's sides outward.
fn long_wing() -> Design {
  sketch([
    Patch { part: :wing, from: at(9, 1), to: at(19, 37) },
    Patch { part: :tail, from: at(32, 0), to: at(36, 12) },
    Patch { ..plank_body, to: at(36, 0) },
  ])
}

// The neutral point, the aim and the wing's area.
fn air_figures(tab: BrowserTab) -> Text {
  ["Neutral point", "Aim for", "Wing area"].filter_map(label => figure(tab, label)).join(", ")
}

test "a wing that stops at the body's sides is unstable where a whole one would be" {
  tab = open_with(Design { ..long_wing(), items: [item(:ballast, 4.2, 0)] })
  expect verdict(tab) == "Unstable" and figure(tab, "Total weight") == "17.2 g"
}

test "a wing that stops at the body's sides is weighed as painted, and balanced as a whole one" {
  tab = open_with(long_wing())
  expect reading(tab) == "Unstable, 13.0 g at 173 mm"
  expect air_figures(tab) == "132 mm, 116 to 123 mm, 8.3 dm²"
  expect tab.texts(css(".advice p")) == ["6.1 g of ballast 5 mm from the nose"]
  tab.click("Add it")
  expect reading(tab) == "Balanced, 19.1 g at 120 mm" and tab.count(css(".caution")) == 0
}

test "the plank keeps its neutral point, aim and area when its body or booms part it" {
  (column, parts_tail, weighed, advice) = each(
    (0, false, "7.4 g at 185 mm", "3.5 g of ballast"),
    (0, true, "7.4 g at 184 mm", "3.4 g of ballast"),
    (5, true, "9.1 g at 187 mm", "2.2 g on each side"),
  )
  body = booms(column)
  var patches: List<Patch> = [
    plank_wing,
    plank_tail,
    body,
    Patch { ..body, part: :wing, sheet: none },
  ]
  if parts_tail { patches.push(Patch { ..body, part: :tail, sheet: none }) }
  tab = open_with(sketch(patches))
  expect air_figures(tab) == "139 mm, 124 to 131 mm, 4.1 dm²" and tab.count(css(".caution")) == 0
  expect reading(tab) == "Unstable, {weighed}" and tab.texts(css(".fix strong")) == [advice]
}

test "a gap stays open until body fills all of it" {
  (last, neutral) = each((5, "149 mm"), (6, "139 mm"))
  hole = Patch { part: :wing, sheet: none, from: at(12, 5), to: at(17, 6) }
  plug = Patch { ..plank_body, from: at(12, 5), to: at(17, last) }
  tab = open_with(sketch([plank_wing, plank_tail, plank_body, hole, plug]))
  expect figure(tab, "Neutral point") == neutral
}
