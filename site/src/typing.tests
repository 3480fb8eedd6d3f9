// An entry that's still being typed when the person prints, leaves or presses something else.
import test_tabs { BrowserTab, css, open_tab }
import ./helpers {
  drag, drag_finger, expect_shown_is_used, hold, hold_finger, hold_slider, open_on_phone,
  open_plank, open_trimmed, reading, stored_design,
}
import ./rules/design { Design }
import ./rules/sketches { at, item, plank }

with test_tabs

test "the browser's Print command takes in a weight that's still being typed" {
  tab = open_plank([item(:battery, 8.0, 6)])
  tab.type("Grams of Battery", "2")
  tab.set_printing(true)
  expect tab.texts(css(".summary ul li")) == ["Battery, 2.0 g: 65 mm from the nose"]
  expect tab.texts(css(".outcome strong")) == ["Unstable."]
}

test "the browser's Print command takes in a sheet's weight that's still being typed" {
  tab = open_trimmed()
  tab.click("Weigh my sheets")
  tab.type("g/m² of Foam 3 mm", "165")
  tab.set_printing(true)
  expect tab.texts(css(".outcome strong")) == ["Tail-heavy."] and tab.count(css("dialog")) == 0
}

type Unfinished = name | weight | carry_by_keys | stroke_by_pointer

// Returns the design that should be kept if the person goes no further.
fn begin(tab: BrowserTab, work: Unfinished) -> Design {
  var design = Design { ..plank(), items: [item(:battery, 8.0, 30)] }
  match work {
    :name => {
      tab.type("Name", "Plank")
      design.name = "Plank"
    }
    :weight => {
      tab.type("Grams of Battery", "2")
      design.items[0].grams = 2.0
    }
    :carry_by_keys => {
      tab.focus(css("#board"))
      for key in ["space", "up"] { tab.press(key) }
    }
    :stroke_by_pointer => hold(tab, at(50, 0), at(50, 30))
  }

  design
}

test "whatever is under way, what's printed is what's kept, with all that was typed" {
  tab = open_plank([item(:battery, 8.0, 30)])
  kept = begin(tab, Unfinished.all[each(0..4)])
  tab.set_printing(true)
  expect stored_design(tab) == kept
  printed = tab.texts(css(".summary"))

  tab.set_printing(false)
  tab.reload()
  tab.set_printing(true)
  expect tab.texts(css(".summary")) == printed
}

test "whatever is under way, a reload keeps all that was typed" {
  tab = open_plank([item(:battery, 8.0, 30)])
  kept = begin(tab, Unfinished.all[each(0..4)])
  tab.reload()
  expect stored_design(tab) == kept
}

test "Undo takes a weight that's still being typed, and then undoes just that" {
  tab = open_tab("/")
  tab.click("Add it")
  tab.type("Grams of Battery", "2")
  tab.click("Undo")
  expect reading(tab) == "Balanced, 42.3 g at 191 mm"
  tab.click("Redo")
  expect reading(tab) == "Nose-heavy, 36.3 g at 177 mm"
}

test "a drag by finger takes the weight that was just typed, as a step of its own" {
  tab = open_on_phone()
  tab.tap("Grams of Battery")
  tab.type("Grams of Battery", "2")
  drag_finger(tab, at(31, 0), at(12, 0))
  expect reading(tab) == "Unstable, 27.9 g at 215 mm"
  tab.tap("Undo")
  expect reading(tab) == "Unstable, 27.9 g at 229 mm"
  tab.tap("Undo")
  expect reading(tab) == "Unstable, 33.9 g at 237 mm" and tab.is_disabled("Undo")
}

test "a drag by finger refuses a typed weight that makes no sense, once, and still drags" {
  tab = open_on_phone()
  tab.tap("Grams of Battery")
  tab.type("Grams of Battery", "lots")
  drag_finger(tab, at(31, 0), at(12, 0))
  expect tab.is_visible("Battery: Enter a weight from 0.1 to 1000 g, with at most one decimal.")
  expect tab.value("Grams of Battery") == "8.0" and reading(tab) == "Balanced, 33.9 g at 192 mm"
  tab.focus("Name")
  expect tab.count(css(".toast")) == 1
}

test "a drag by finger takes the coin that was just typed" {
  tab = open_on_phone()
  tab.tap("One coin, g")
  tab.type("One coin, g", "4,1")
  drag_finger(tab, at(52, 0), at(45, 0))
  expect reading(tab) == "Unstable, 33.9 g at 235 mm"
  expect tab.texts(css(".ballast-fix p")) == ["2 coins (8.2 g) 5 mm from the nose"]
}

test "a coin that's entered by pressing on the mat is its own step, and the drag goes on" {
  tab = open_plank([])
  tab.type("One coin, g", "1.2")
  drag(tab, at(30, 10), at(30, 20))
  painted = stored_design(tab) else panic("it's stored")
  expect painted.coin == 1.2 and painted.airframe.covers(at(30, 20))
  tab.click("Undo")
  expect stored_design(tab) == Design { ..plank(), coin: 1.2 }
}

test "a sheet's weight that's typed during a stroke ends the stroke, and they're one step" {
  tab = open_plank([])
  hold(tab, at(50, 0), at(50, 30))
  tab.press_in("Weigh my sheets", "enter")
  tab.type("g/m² of Foam 3 mm", "165")
  tab.press("enter")
  expect reading(tab) == "Unstable, 12.8 g at 262 mm"

  tab.pointer_up()
  for label in ["Close", "Undo"] { tab.click(label) }

  expect stored_design(tab) == plank()
}

type Touch = carry | stroke | interrupted_stroke | beside_the_grid | pan | range | width

fn touch(tab: BrowserTab, kind: Touch) {
  match kind {
    :carry => hold_finger(tab, at(31, 0), at(12, 0))
    :stroke | :interrupted_stroke | :pan => hold_finger(tab, at(40, 0), at(40, 9))
    :beside_the_grid => {
      tab.finger_down(css("#board"), -45.0, 50.0)
      tab.finger_move(css("#board"), -45.0, 30.0)
    }
    :range => hold_slider(tab, "Most margin", 40.0, 120.0)
    :width => hold_slider(tab, "Width", 40.0, 180.0)
  }

  if kind == :interrupted_stroke { tab.cancel_touch() } else { tab.finger_up() }
}

test "whatever was typed, any touch of the mat or a slider takes or refuses it" {
  set_time_limit(120s)
  (field, typed, left) = each(
    ("Grams of Battery", "2", "2.0"),
    ("Grams of Battery", "lots", "8.0"),
    ("One coin, g", "4,1", "4.1"),
    ("Name", "Wren", "Wren"),
  )
  kind = Touch.all[each(0..7)]
  tab = open_on_phone()

  // Everything is in reach without scrolling.
  tab.resize(360, 3000)
  if kind == :pan { tab.tap("Pan") }
  tab.type(field, typed)
  touch(tab, kind)
  expect tab.value(field) == left
  expect_shown_is_used(tab)
}
