import test_tabs { css, wait }
import ../helpers { drag, figure, hold, open_plank, open_with, verdict }
import ../rules/design { Design }
import ../rules/sketches { at, item }

with test_tabs

test "painting half of the plank gives all of it" {
  tab = open_with(Design {})
  tab.click("Box")
  drag(tab, at(10, 0), at(19, 20))
  expect verdict(tab) == "Unstable"
  expect tab.attribute(css(".part-wing .edge"), "d") == "M20.5 10L20.5 20L-20.5 20L-20.5 10Z"

  tab.click("Tail")
  drag(tab, at(39, -7), at(36, 0))
  tab.click("Body")
  tab.click("Balsa 3 mm")
  drag(tab, at(0, 0), at(39, 0))
  expect figure(tab, "Total weight") == "7.6 g"
  expect figure(tab, "Balances at") == "185 mm" and figure(tab, "Neutral point") == "139 mm"
}

test "a stroke across the center line, even made twice, is weighed once and undone at once" {
  tab = open_with(Design {})
  tab.click("Plywood 1.5 mm")
  tab.type("Width", "2")
  for _ in 0..2 { drag(tab, at(10, -8), at(10, 8)) }

  // That's 21 by 5 cells, at 0.105 g each.
  expect figure(tab, "Total weight") == "11.0 g"
  tab.click("Undo")
  expect figure(tab, "Total weight") == "0.0 g" and tab.is_disabled("Undo")
}

test "a stroke that leaves the mat stops at its edge" {
  tab = open_with(Design {})
  tab.click("Box")
  hold(tab, at(50, 0), at(51, 1))
  tab.point_at(css("#board"), 60.0, 70.0)
  tab.pointer_up()
  expect figure(tab, "Span × length") == "810 × 100 mm"
}

test "the eraser takes only the chosen part" {
  tab = open_plank([])
  tab.click("Body")
  tab.click("Erase")
  drag(tab, at(0, 0), at(39, 0))
  expect figure(tab, "Total weight") == "5.6 g" and figure(tab, "Neutral point") == "39 mm"
}

test "an interrupted touch leaves no paint" {
  tab = open_with(Design {})
  tab.finger_down(css("#board"), 0.0, 10.5)
  tab.finger_move(css("#board"), 20.0, 10.5)
  expect figure(tab, "Span × length") == "430 × 30 mm"
  tab.cancel_touch()
  expect verdict(tab) == "No wing yet" and tab.is_disabled("Undo")
}

test "the flag goes up as soon as a drag makes the glider unstable" {
  tab = open_plank([item(:battery, 8.0, 7)])
  expect tab.texts(css(".flag")) == ["Balanced"]
  hold(tab, at(7, 0), at(30, 0))
  expect tab.texts(css(".flag")) == ["Unstable"]
}

test "a stroke shows no verdict, range or advice until it ends, and is weighed meanwhile" {
  (nose, before) = each((item(:motor, 3.6, 0), "Balanced"), (item(:motor, 5.0, 0), "Nose-heavy"))
  tab = open_plank([nose])
  tab.click("Box")
  tab.click("Body")
  tab.click("Plywood 1.5 mm")
  hold(tab, at(40, 0), at(49, 2))
  expect verdict(tab) == "Painting…" and tab.texts(css(".flag")) == ["Painting…"]
  expect figure(tab, "Neutral point") is none and tab.count(css(".fix, .suggested")) == 0
  expect tab.texts(css(".marks text")) == ["Balances here"]

  // The stroke has 50 cells, at 0.105 g each.
  expect figure(tab, "Total weight") == if before == "Balanced" { "16.4 g" } else { "17.8 g" }

  is_kept = each(true, false)
  if is_kept { tab.pointer_up() } else { tab.press("escape") }
  expect verdict(tab) == if is_kept { "Unstable" } else { before }
  expect tab.count(css(".marks text")) == 3
}

test "a whole part can be changed to another sheet" {
  tab = open_plank([])
  tab.click("Foam 6 mm")
  tab.click("Use for the whole wing")
  expect figure(tab, "Total weight") == "10.8 g"
}

test "zoomed in, paint still lands under the pointer, and a pan paints nothing" {
  tab = open_with(Design {})
  tab.click("Zoom in")
  wait(1s)
  before = tab.bounding_box(css("#board"))
  tab.click("Pan")
  drag(tab, at(30, 0), at(33, 5))
  wait(1s)
  expect tab.bounding_box(css("#board")).x > before.x and verdict(tab) == "No wing yet"

  tab.click("Box")
  drag(tab, at(25, 0), at(29, 8))
  expect tab.attribute(css(".part-wing .edge"), "d") == "M8.5 25L8.5 30L-8.5 30L-8.5 25Z"
}

test "a double click paints, and doesn't zoom" {
  tab = open_with(Design {})
  before = tab.bounding_box(css("#board"))
  tab.double_click(css("#board"))
  wait(1s)
  expect tab.bounding_box(css("#board")) == before and verdict(tab) == "Unstable"
}

test "a second finger doesn't disturb a stroke" {
  tab = open_with(Design {})
  tab.finger_down(css("#board"), 0.0, 10.5)
  tab.finger_down(css("#board"), -20.0, 40.5, finger: 2)
  tab.finger_move(css("#board"), -30.0, 45.5, finger: 2)
  tab.finger_up(finger: 2)
  tab.finger_move(css("#board"), 9.0, 10.5)
  tab.finger_up()
  expect figure(tab, "Span × length") == "210 × 30 mm"
}
