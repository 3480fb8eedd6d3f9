import test_tabs { BrowserTab, css }
import ../helpers { figure, open_plank, open_with, reading, submit_weigh_in, verdict }
import ../rules/design { Design }
import ../rules/grid
import ../rules/samples { Sample }
import ../rules/shapes
import ../rules/sketches { Patch, at, booms, item, plank_body, plank_tail, plank_wing, sketch }

with test_tabs

test "the plank's figures are those worked out by hand" {
  expect open_plank([]).texts(css(".figures div")) == [
    "Total weight 7.6 g",
    "Balances at 185 mm",
    "Aim for 124 to 131 mm",
    "Neutral point 139 mm",
    "Stability margin -45.9%",
    "Span × length 410 × 400 mm",
    "Wing area 4.1 dm²",
    "Wing loading 1.8 g/dm²",
  ]
}

test "each verdict says how far off the balance is" {
  (nose, title, detail) = each(
    (item(:motor, 2.0, 0), "Unstable", "balances 8 mm behind the neutral point"),
    (item(:motor, 3.0, 0), "Tail-heavy", "balances 3 mm behind your range"),
    (item(:motor, 3.2, 0), "Tail-heavy", "balances less than 1 mm behind your range"),
    (item(:motor, 3.6, 0), "Balanced", "balances inside your range"),
    (item(:motor, 5.0, 0), "Nose-heavy", "balances 11 mm ahead of your range"),
  )
  tab = open_plank([nose])
  expect verdict(tab) == title and tab.has_text(css(".verdict p"), detail)
  expect tab.texts(css(".flag")) == [title]
}

test "the marks on the mat are where the figures say" {
  tab = open_plank([])
  expect tab.attribute(css(".range rect"), "y") == "12.366"
  expect tab.attribute(css(".range rect"), "height")?.to_float()?.to_fixed(3) == "0.700"
  expect tab.attribute(css(".neutral line"), "y1") == "13.866"
  expect tab.attribute(css(".actual .halo"), "y1")?.to_float()?.to_fixed(2) == "18.46"
  expect tab.attribute(css(".actual .balance-symbol"), "transform")
      ?.starts_with("translate(0 18.46")
    == true
}

test "an empty mat asks for a wing" {
  tab = open_with(Design {})
  expect verdict(tab) == "No wing yet"
  expect tab.texts(css(".figures div")) == ["Total weight 0.0 g"]
  expect tab.count(css(".marks text")) == 0
}

test "an item that's off the model is weighed, and pointed out" {
  tab = open_plank([item(:servo, 3.7, 50)])
  expect tab.has_text(css(".caution"), "An item is off the model.")
  expect tab.texts(css(".figures dd"))[0] == "11.3 g"
}

// Its wing is painted from the body's sides outward.
fn long_wing() -> Design {
  sketch([
    Patch { part: :wing, from: at(9, 1), to: at(19, 37) },
    Patch { part: :tail, from: at(32, 0), to: at(36, 12) },
    Patch { ..plank_body, to: at(36, 0) },
  ])
}

// The neutral point, the aim and the wing's area.
fn air_figures(tab: BrowserTab) -> Text {
  ["Neutral point", "Aim for", "Wing area"].filter_map(label => figure(tab, label)).join(", ")
}

test "a wing that stops at the body's sides is unstable where a whole one would be" {
  tab = open_with(Design { ..long_wing(), items: [item(:ballast, 4.2, 0)] })
  expect verdict(tab) == "Unstable" and figure(tab, "Total weight") == "17.2 g"
}

test "a wing that stops at the body's sides is weighed as painted, and balanced as a whole one" {
  tab = open_with(long_wing())
  expect reading(tab) == "Unstable, 13.0 g at 173 mm"
  expect air_figures(tab) == "132 mm, 116 to 123 mm, 8.3 dm²"
  expect tab.texts(css(".advice p")) == ["6.1 g of ballast 5 mm from the nose"]
  tab.click("Add it")
  expect reading(tab) == "Balanced, 19.1 g at 120 mm" and tab.count(css(".caution")) == 0
}

test "the plank keeps its neutral point, aim and area when its body or booms part it" {
  (column, parts_tail, weighed, advice) = each(
    (0, false, "7.4 g at 185 mm", "3.5 g of ballast"),
    (0, true, "7.4 g at 184 mm", "3.4 g of ballast"),
    (5, true, "9.1 g at 187 mm", "2.2 g on each side"),
  )
  body = booms(column)
  var patches: List<Patch> = [
    plank_wing,
    plank_tail,
    body,
    Patch { ..body, part: :wing, sheet: none },
  ]
  if parts_tail { patches.push(Patch { ..body, part: :tail, sheet: none }) }
  tab = open_with(sketch(patches))
  expect air_figures(tab) == "139 mm, 124 to 131 mm, 4.1 dm²" and tab.count(css(".caution")) == 0
  expect reading(tab) == "Unstable, {weighed}" and tab.texts(css(".fix strong")) == [advice]
}

test "a gap stays open until body fills all of it" {
  (last, neutral) = each((5, "149 mm"), (6, "139 mm"))
  hole = Patch { part: :wing, sheet: none, from: at(12, 5), to: at(17, 6) }
  plug = Patch { ..plank_body, from: at(12, 5), to: at(17, last) }
  tab = open_with(sketch([plank_wing, plank_tail, plank_body, hole, plug]))
  expect figure(tab, "Neutral point") == neutral
}

fn slit_sparrow(column: grid.Column) -> Design {
  var design = Sample.trainer.build()
  design.airframe.wing.paint_all(shapes.box(at(0, column), at(59, column)), none)
  design
}

test "the Sparrow's middle is still the model when its outer panels are cut off" {
  tab = open_with(slit_sparrow(9))
  expect reading(tab) == "Unstable, 33.6 g at 237 mm"
  expect figure(tab, "Neutral point") == "228 mm" and figure(tab, "Aim for") == "212 to 220 mm"
  expect tab.texts(css(".items tbody tr"))[1] == "Receiver 145 mm from the nose"
  expect tab.texts(css(".ballast-fix p")) == ["3.3 g of ballast 5 mm from the nose"]
  expect tab.has_text(css(".caution"), "Some painted cells don't touch the rest.")

  submit_weigh_in(tab, "33.6", "237")
  expect figure(tab, "On paper") == "33.6 g at 237 mm"
  expect tab.has_text(css(".verdict p"), "balances 9 mm behind the neutral point")
  expect tab.texts(css(".ballast-fix p")) == ["3.3 g of ballast 5 mm from the nose"]
}

test "the Sparrow keeps its nose when its outer panels are cut off a little further in or out" {
  expect figure(open_with(slit_sparrow(each(8, 10, 11))), "Balances at") == "237 mm"
}
