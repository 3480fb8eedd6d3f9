import test_tabs { BrowserTab, css }
import ../helpers { open_plank, open_with, verdict }
import ../rules/cautions { Caution }
import ../rules/design { Design, Margin }
import ../rules/samples { Sample }
import ../rules/sketches { Patch, at, item, plank, plank_body, plank_tail, plank_wing, sketch }
import ../rules/weigh_in { with_weigh_in }

with test_tabs

fn millimeters(pixels: F64) -> F64 { (pixels * 25.4 / 96.0).round() }

test "every sheet of an unstable glider says so" {
  tab = open_plank([])
  tab.click("Templates")
  expect tab.is_visible("A summary and 6 full-size sheets, for A4 or Letter.")
  expect tab.texts(css(".stamp")) == List.filled(6, "Unstable: not ready to fly")
  expect tab.has_text(css(".outcome"), "Unstable.")
}

test "every sheet of a tail-heavy or nose-heavy glider is stamped" {
  (nose, title) = each((item(:motor, 3.0, 0), "Tail-heavy"), (item(:motor, 5.0, 0), "Nose-heavy"))
  tab = open_plank([nose])
  tab.set_printing(true)
  expect tab.texts(css(".stamp")) == List.filled(6, "{title}: not ready to fly")
  expect tab.texts(css(".outcome strong")) == ["{title}."]
}

test "a glider with no wing is stamped, and has no balance mark to trust" {
  tab = open_with(sketch([plank_tail, plank_body]))
  tab.click("Templates")
  expect tab.texts(css(".stamp")) == List.filled(3, "No wing yet: not ready to fly")
  expect tab.count(css(".paper .balance-symbol")) == 0
}

test "a sheet's balance mark is in the middle of the range" {
  // The range is from 123.66 to 130.66 mm. The neutral point is at 139 mm, and it balances at 185.
  tab = open_plank([])
  tab.click("Templates")
  expect tab.attribute(css(".template-tail .balance-symbol"), "transform")
    == "translate(0 127.16) scale(4)"
}

test "the summary gives the figures, the sheets and the reason for the verdict" {
  tab = open_plank([item(:motor, 2.0, 0)])
  tab.click("Templates")
  expect tab.texts(css(".outcome"))
    == ["Unstable. It balances 8 mm behind the neutral point, so it will tumble."]
  expect tab.texts(css(".summary .figures dd"))[..4]
    == ["9.6 g", "147 mm", "124 to 131 mm", "139 mm"]
  expect tab.texts(css(".summary .cuts tbody tr"))
    == ["Wing Foam 3 mm 410 4.9", "Tail Foam 3 mm 60 0.7", "Body Balsa 3 mm 40 1.9"]
  expect tab.attribute(css(".overview .kind-motor"), "transform") == "translate(0 0.5) scale(0.125)"
  expect tab.count(css(".summary .caution")) == 0
}

test "every caution shows beside the mat, and is printed on the summary" {
  // The tail is painted as wing, and a wide body stops short of it.
  painted =
    sketch([plank_wing, Patch { ..plank_tail, part: :wing }, Patch { ..plank_body, to: at(30, 3) }])
  design = Design { ..painted, items: [item(:servo, 3.7, 50, column: 9)] }
  tab = open_with(with_weigh_in(design, 99.0, 200))

  // No planform is known whose estimate is rough.
  all = Caution.all.filter(caution => caution != :rough).map(caution => "{caution.text}")
  expect tab.texts(css(".results .caution")) == all
  tab.set_printing(true)
  expect tab.texts(css(".summary .caution")) == all
  expect tab.has_text(css(".summary"), "it will count in the wing's area and chord")
}

test "a balanced glider's sheets have its ballast and no warning" {
  tab = open_plank([item(:ballast, 3.6, 0)])
  tab.click("Templates")
  expect tab.count(css(".stamp")) == 0
  expect tab.texts(css(".summary ul li")) == ["Ballast, 3.6 g: 5 mm from the nose"]
  expect tab.texts(css(".template-wing .balance-mark text"))
    == List.filled(3, "Balance here, 127 mm from the nose")
}

test "on paper, a part is full size and its marks are in their places" {
  tab = open_plank([item(:servo, 3.7, 30)])
  tab.type("Cell size", "5 mm")
  tab.set_printing(true)
  expect millimeters(tab.bounding_box(css(".template-body .ruler")).width) == 50.0

  body = tab.bounding_box(css(".template-body .material"))
  expect millimeters(body.width) == 5.0 and millimeters(body.height) == 200.0
  mark = tab.bounding_box(css(".template-body .balance-symbol"))
  expect millimeters(mark.y + mark.height / 2.0 - body.y) == 64.0
  expect tab.attribute(css(".template-body .item-mark"), "transform") == "translate(0 152.5)"
}

test "an empty mat has nothing to print" {
  tab = open_with(Design {})
  tab.click("Templates")
  expect tab.has_text(css(".templates"), "nothing to print") and tab.count(css(".paper")) == 0
}

test "a sheet gives its part's own layers and sheet, and the range round the mark" {
  tab = open_plank([])
  tab.type("Cell size", "5 mm")
  tab.type("Body layers", "3")
  tab.click("Templates")
  expect tab.texts(css(".template-body footer strong")) == ["Cut 3"]
  expect tab.texts(css(".template-body .key")) == ["Balsa 3 mm"]
  expect tab.attribute(css(".template-body .balance-mark rect"), "y") == "61.83"
  expect tab.attribute(css(".template-body .balance-mark line"), each("y1", "y2")) == "63.58"
}

// The verdict's card and its flag on the mat are green, or else its line on the summary.
fn greens(tab: BrowserTab) -> Int { tab.count(css(".tone-balanced")) }

fn sheets(tab: BrowserTab) -> List<Text> { tab.texts(css(".paper:not(.summary)")) }

test "a balanced glider whose body may lift isn't green, and every sheet says so" {
  tab = open_with(sketch([
    Patch { part: :wing, from: at(40, 0), to: at(49, 20) },
    Patch { ..plank_body, to: at(49, 0) },
    Patch { part: :body, from: at(0, 1), to: at(3, 7) },
  ]))
  tab.click("Add it")
  expect verdict(tab) == "Balanced" and greens(tab) == 0

  tab.click("Templates")
  expect tab.texts(css(".outcome strong")) == ["Balanced."] and greens(tab) == 0
  expect sheets(tab).map(sheet => sheet.contains("Check before flying: the body may lift"))
    == List.filled(6, true)
}

test "an item off the model takes the green away and is named on every sheet, until it's removed" {
  tab = open_plank([-30, 30].map(column => item(:servo, 3.7, 12, column: column)))
  tab.click("Add it")
  expect verdict(tab) == "Balanced" and greens(tab) == 0
  tab.click("Templates")
  expect sheets(tab).map(sheet => sheet.contains("Check before flying: an item is off the model"))
    == List.filled(6, true)

  tab.click("Design")
  tab.click("Remove Servo 2")
  tab.click("Remove Servo")
  if tab.is_visible("Swap it") { tab.click("Swap it") }
  expect verdict(tab) == "Balanced" and greens(tab) == 2
  tab.click("Templates")
  expect greens(tab) == 1 and not sheets(tab).any(sheet => sheet.contains("fly"))
}

test "every sheet names all that's wrong, and only a glider with nothing wrong is green" {
  (is_trimmed, is_wide, is_adrift) = (each(true, false), each(true, false), each(true, false))
  body = Patch { ..plank_body, to: at(39, if is_wide { 2 } else { 0 }) }

  // A dab of paint and a lean raise cautions too, but not serious ones.
  dab = Patch { part: :body, from: at(42, 0), to: at(42, 0) }
  tab = open_with(Design {
    ..sketch([plank_wing, plank_tail, body, dab]),
    items: [item(:fin, 0.8, 15, column: if is_adrift { 21 } else { 20 })],
  })

  if is_trimmed { tab.click("Add it") }

  is_sound = is_trimmed and not is_wide and not is_adrift
  expect verdict(tab) == if is_trimmed { "Balanced" } else { "Unstable" }
  expect greens(tab) == if is_sound { 2 } else { 0 }
  expect tab.has_text(css(".verdict"), "steadily") == is_sound

  tab.set_printing(true)
  expect greens(tab) == if is_sound { 1 } else { 0 }
  expect tab.has_text(css(".summary"), "steadily") == is_sound
  expect sheets(tab).size == 7
  for sheet in sheets(tab) {
    expect sheet.contains("not ready to fly") == not is_trimmed
    expect sheet.contains("Check before flying") == (is_wide or is_adrift)
    expect sheet.contains("the body may lift") == is_wide
    expect sheet.contains("an item is off the model") == is_adrift
  }

  // Letter paper is 255 mm long inside its margins.
  expect tab.bounding_boxes(css(".paper:not(.summary)")).all(it => millimeters(it.height) < 255.0)
}

test "the instructions say whether glue is in the figures" {
  is_weighed = each(true, false)
  tab = open_with(if is_weighed { with_weigh_in(plank(), 9.4, 200) } else { plank() })
  tab.click("Templates")
  expect tab.has_text(css(".summary ol"), "Glue and tape are in these figures") == is_weighed
  expect tab.has_text(css(".summary ol"), "Glue and tape aren't in these figures") != is_weighed
}

test "a weighed sample's summary fits one sheet of Letter, even with a caution" {
  var design = with_weigh_in(Sample.trainer.build(), 99.0, 240)
  design.stock.set(:thin_foam, 165)
  tab = open_with(design)
  tab.set_printing(true)
  expect millimeters(tab.bounding_box(css(".summary")).height) < 255.0
}
