import test_tabs { css, wait }
import ../helpers { figure, hold, open_plank, open_with, point_at, stored_design, verdict }
import ../rules/design { Design }
import ../rules/sketches { at, item, plank }

with test_tabs

test "a wing can be painted with the keys alone" {
  tab = open_with(Design {})
  tab.focus(css("#board"))
  for key in ["x", "space", "down", "right", "right", "space"] { tab.press(key) }

  expect figure(tab, "Span × length") == "50 × 20 mm"
  tab.press("ctrl+z")
  expect verdict(tab) == "No wing yet"
}

test "an item is carried by the keys, and goes back if the focus leaves first" {
  tab = open_plank([item(:battery, 8.0, 30)])
  tab.focus(css("#board"))
  for key in ["space", "up", "space", "space", "up"] { tab.press(key) }

  expect tab.texts(css(".items tbody tr")) == ["Battery 285 mm from the nose"]
  tab.focus("Name")
  expect tab.texts(css(".items tbody tr")) == ["Battery 295 mm from the nose"]
}

test "Escape or Undo in the middle of a stroke gives up that stroke alone" {
  tab = open_plank([])
  tab.click("Add it")
  hold(tab, at(50, 0), at(50, 30))
  expect figure(tab, "Total weight") != "11.2 g"
  tab.press(each("escape", "ctrl+z"))
  point_at(tab, at(55, 30))
  tab.pointer_up()
  expect figure(tab, "Total weight") == "11.2 g"
}

test "the keys paint nothing while Pan is on" {
  tab = open_with(Design {})
  tab.click("Pan")
  tab.focus(css("#board"))
  for key in ["space", "up", "space"] { tab.press(key) }

  expect verdict(tab) == "No wing yet"
}

test "the arrows pan a zoomed mat from its frame, which is the stop before it" {
  tab = open_with(Design {})
  tab.click("Zoom in")
  wait(1s)
  before = tab.bounding_box(css("#board"))
  tab.press_in(css("#board"), "shift+tab")
  tab.press("up")
  wait(1s)
  expect tab.bounding_box(css("#board")).y > before.y
}

test "the keys' cursor shows which item Space would pick up" {
  tab = open_plank([item(:battery, 8.0, 30)])
  tab.press_in(css("#board"), "up")
  expect tab.attribute(css(".cursor"), "d") == "M2.5 28L2.5 33L-2.5 33L-2.5 28Z"
}

test "the keys change the glider just when their cursor shows" {
  design = Design { ..plank(), items: [item(:battery, 8.0, each(10, 28, 29))] }
  tab = open_with(design)
  if each(true, false) { tab.click("Pan") }
  tab.press_in(css("#board"), "up")
  is_shown = tab.count(css("#board .brush, #board .cursor")) == 1
  for key in ["space", "right", "space"] { tab.press(key) }

  expect is_shown == (stored_design(tab) != design)
}

test "typing a name doesn't change the tool" {
  tab = open_plank([])
  tab.type("Name", "kite")
  expect tab.attribute("Brush", "aria-pressed") == "true"
}

test "the help lists the keys, and closes" {
  tab = open_plank([])
  tab.click("How it works")
  expect tab.is_visible("Paint the tail")
  tab.press("escape")
  expect not tab.is_visible("Paint the tail")
}
