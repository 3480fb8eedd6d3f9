import test_tabs { BrowserTab, css, open_tab, wait }
import ./helpers {
  drag, figure, hold, open_plank, open_trimmed, reading, stored_design, submit_weigh_in, verdict,
}
import ./rules/sketches { at, item, plank }

with test_tabs

test "an open glider stays when the browser's copy is cleared" {
  tab = open_plank([])
  tab.store(:local, "glider", none)
  expect figure(tab, "Total weight") == "7.6 g"
}

test "only a glider can take an open glider's place, or its Undo" {
  tab = open_plank([])
  tab.click("Add it")
  good = tab.stored(:local, "glider") else panic("it has been stored")
  damaged: List<Text?> = [
    none,
    "",
    "null",
    `{}`,
    good.first_bytes(99),
    good.replace("ballast", "anvil"),
  ]
  tab.store(:local, "glider", damaged[each(0..6)])
  expect figure(tab, "Total weight") == "11.2 g"

  // The next change stores it again.
  tab.click("Undo")
  expect stored_design(tab) == plank()
}

test "a second tab follows the first, and can't undo its work" {
  first = open_plank([item(:battery, 8.0, 20)])
  second = open_tab("/")
  second.click("Move it")
  second.click("Undo")
  first.click("Add it")
  expect verdict(second) == "Balanced"
  expect second.is_disabled("Undo") and second.is_disabled("Redo")
}

const as_weighed = "Unstable, 13.0 g at 142 mm, +1.8 g"

fn open_weighed() -> BrowserTab {
  tab = open_trimmed()
  submit_weigh_in(tab, "13.0", "142")
  tab
}

fn says_ended(tab: BrowserTab) -> Bool {
  tab.texts(css(".toast")).any(text => text.contains("The weigh-in has ended"))
}

test "a sheet's weight moves only the figures on paper, and more layers end the weigh-in" {
  tab = open_weighed()
  tab.click("Weigh my sheets")
  tab.type("g/m² of Foam 3 mm", "165")
  tab.click("Close")
  expect reading(tab) == "Unstable, 13.0 g at 142 mm, -0.3 g"
  expect figure(tab, "On paper") == "13.3 g at 135 mm"

  drag(tab, at(15, 5), at(15, 10))
  expect reading(tab) == "Unstable, 13.0 g at 142 mm, -0.3 g" and not says_ended(tab)

  tab.type("Body layers", "2")
  expect says_ended(tab) and not tab.is_visible("As weighed")
  expect reading(tab) == "Unstable, 15.2 g at 143 mm"
  tab.click("Undo")
  expect reading(tab) == "Unstable, 13.0 g at 142 mm, -0.3 g" and tab.is_visible("As weighed")
}

type Edit = stroke | erasure | whole_part | layers | cell_size

test "each edit of the airframe ends the weigh-in and says so, even when it's redone" {
  tab = open_weighed()
  match Edit.all[each(0..5)] {
    :stroke => drag(tab, at(21, 5), at(21, 10))
    :erasure => {
      tab.click("Erase")
      drag(tab, at(15, 5), at(15, 5))
    }
    :whole_part => {
      tab.click("Foam 6 mm")
      tab.click("Use for the whole wing")
    }
    :layers => tab.type("Tail layers", "2")
    :cell_size => tab.type("Cell size", "11 mm")
  }

  expect says_ended(tab) and not tab.is_visible("As weighed")
  expect stored_design(tab) is some(design) and design.weigh_in is none
  tab.click("Undo")
  expect reading(tab) == as_weighed

  wait(11s)
  expect not says_ended(tab)
  tab.click("Redo")
  expect says_ended(tab) and not tab.is_visible("As weighed")
}

test "forgetting a weigh-in is undone and redone with no notice that it has ended" {
  tab = open_weighed()
  for label in ["Forget the weigh-in", "Undo"] { tab.click(label) }

  expect reading(tab) == as_weighed
  tab.click("Redo")
  expect reading(tab) == "Balanced, 11.2 g at 127 mm" and not says_ended(tab)
}

test "putting the airframe back by hand doesn't bring the weigh-in back" {
  tab = open_weighed()
  for size in ["11 mm", "10 mm"] { tab.type("Cell size", size) }

  expect reading(tab) == "Balanced, 11.2 g at 127 mm"
}

test "a stroke is weighed on paper while it's under way, and ends nothing if it's given up" {
  tab = open_weighed()
  tab.click("Box")
  hold(tab, at(20, 0), at(24, 20))

  // The box has 205 cells, at 0.012 g each.
  expect figure(tab, "Total weight") == "13.6 g" and not tab.is_visible("As weighed")
  tab.press("escape")
  tab.pointer_up()
  expect reading(tab) == as_weighed and not says_ended(tab)
}

test "a new name or range keeps the weigh-in, and starting another glider doesn't end it" {
  tab = open_weighed()
  tab.type("Name", "Plank")
  tab.press("enter")
  tab.type("Most margin", "25")
  expect reading(tab) == as_weighed and figure(tab, "Aim for") == "114 to 131 mm"

  for label in ["New", "Empty mat", "Undo", "Redo", "Undo"] { tab.click(label) }

  expect reading(tab) == as_weighed and not says_ended(tab)
}

test "a second tab follows a weigh-in, and its edit ends that in both" {
  first = open_trimmed()
  second = open_tab("/")
  submit_weigh_in(first, "13.0", "142")
  expect reading(second) == as_weighed
  second.type("Body layers", "2")
  expect reading(first) == reading(second) and not first.is_visible("As weighed")
}
