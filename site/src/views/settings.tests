import test_tabs { BrowserTab, css }
import ../helpers { expect_shown_is_used, figure, hold_slider, open_on_phone, open_plank, verdict }
import ../rules/sketches { item }

with test_tabs

test "the chosen range decides the verdict and the ballast, and Undo moves the thumbs back" {
  tab = open_plank([item(:motor, 3.6, 0)])
  tab.type("Most margin", "25")
  tab.type("Least margin", "20")
  expect verdict(tab) == "Tail-heavy" and figure(tab, "Aim for") == "114 to 119 mm"

  // 11.16 g × (126.7 − 116.2) mm ÷ (116.2 − 5) mm is 1.06 g.
  expect tab.texts(css(".fix strong")) == ["1.1 g of ballast"]
  tab.click("Undo")
  expect verdict(tab) == "Balanced" and tab.value("Least margin") == "8"
}

test "thumbs that meet are parted" {
  tab = open_plank([])
  tab.type("Most margin", "30")
  tab.type("Least margin", "30")
  expect tab.value("Least margin") == "29" and figure(tab, "Aim for") == "109 to 110 mm"
}

test "the cell size and the layers change the weights and distances" {
  tab = open_plank([])
  tab.type("Cell size", "20 mm")
  tab.type("Body layers", "3")
  expect tab.texts(css(".cuts tbody tr"))
    == ["Wing Foam 3 mm 1640 19.7", "Tail Foam 3 mm 240 2.9", "Body Balsa 3 mm 480 23.0"]
  expect figure(tab, "Total weight") == "45.6 g" and figure(tab, "Neutral point") == "277 mm"
}

test "each part's layers weigh on that part alone" {
  (label, total) =
    each(("Wing layers", "12.5 g"), ("Tail layers", "8.3 g"), ("Body layers", "9.5 g"))
  tab = open_plank([])
  tab.type(label, "2")
  expect figure(tab, "Total weight") == total
}

test "the mat's scale follows the cell size" {
  tab = open_plank([])
  tab.type("Cell size", "7 mm")
  expect tab.texts(css("#board text"))[..5] == ["280", "210", "140", "70", "mm"]
}

test "an interrupted slide is given up, so the ballast is for the range that's shown" {
  tab = open_on_phone()
  hold_slider(tab, "Least margin", 74.0, 118.0)
  expect tab.is_visible("Your range: 12% to 15% margin")
  tab.cancel_touch()
  expect tab.is_visible("Your range: 8% to 15% margin") and tab.value("Least margin") == "8"
  expect tab.texts(css(".ballast-fix strong")) == ["8.4 g of ballast"] and tab.is_disabled("Undo")

  tab.tap("Add it")
  expect tab.value("Grams of Ballast") == "8.4"
  expect verdict(tab) == "Balanced" and figure(tab, "Stability margin") == "11.5%"
  tab.reload()
  expect tab.is_visible("Your range: 8% to 15% margin")
}

// If the page begins to scroll, the browser cancels the pointer, but the thumb still follows the
// finger.
type Course = straight | slanting | while_another_finger_scrolls

fn slide(tab: BrowserTab, thumb: Str, from: F64, course: Course) {
  if course == :while_another_finger_scrolls {
    tab.finger_down(css(".verdict"), 20.0, 20.0, finger: 2)
    tab.finger_move(css(".verdict"), 20.0, -40.0, finger: 2)
  }

  y = if course == :slanting { -32.0 } else { 8.0 }
  tab.finger_down(thumb, from, 8.0)
  for x in [from + 40.0, from + 76.0] { tab.finger_move(thumb, x, y) }
}

test "however a slide goes and ends, the range that's shown is the one that's used and saved" {
  set_time_limit(120s)
  (thumb, from) = each(("Least margin", 74.0), ("Most margin", 40.0))
  course = Course.all[each(0..3)]
  tab = open_on_phone()
  tab.resize(360, 1000)
  slide(tab, thumb, from, course)
  expect not tab.is_visible("Your range: 8% to 15% margin")
  if each(true, false) {
    tab.cancel_touch()
  } else {
    tab.finger_up()
    if course == :while_another_finger_scrolls { tab.finger_up(finger: 2) }
  }

  expect_shown_is_used(tab)
}

// The browser reports no change if a slide ends on the value that it last reported.
test "the range that's shown is used after a second slide, to either end of an interrupted one" {
  tab = open_on_phone()
  hold_slider(tab, "Least margin", 74.0, 118.0)
  tab.cancel_touch()
  (to, low) = each((74.0, "8"), (118.0, "12"))
  hold_slider(tab, "Least margin", 30.0, to)
  tab.finger_up()
  expect tab.value("Least margin") == low
  expect_shown_is_used(tab)
}

test "the range that's shown is used after both thumbs are slid at once, and one is put back" {
  tab = open_on_phone()
  hold_slider(tab, "Least margin", 74.0, 118.0)
  tab.finger_down("Most margin", 40.0, 8.0, finger: 2)
  tab.finger_move("Most margin", 120.0, 8.0, finger: 2)
  tab.finger_up(finger: 2)
  tab.finger_move("Least margin", 74.0, 8.0)
  tab.finger_up()
  expect tab.value("Least margin") == "8" and tab.value("Most margin") != "15"
  expect_shown_is_used(tab)
}

test "a slide that's let go is kept, as one step" {
  tab = open_on_phone()
  hold_slider(tab, "Least margin", 74.0, 118.0)
  tab.finger_up()
  expect tab.is_visible("Your range: 12% to 15% margin")
  expect tab.texts(css(".ballast-fix strong")) == ["8.9 g of ballast"]
  tab.tap("Undo")
  expect tab.is_visible("Your range: 8% to 15% margin") and tab.is_disabled("Undo")
}
