import test_tabs { css, open_tab }
import ../helpers { drag, figure, open_plank, stored_design, verdict }
import ../rules/sketches { at, item }

with test_tabs

test "a battery is added, dragged, weighed and removed" {
  tab = open_plank([])
  tab.click("Add battery")
  expect tab.texts(css(".items tbody tr")) == ["Battery 5 mm from the nose"]
  expect verdict(tab) == "Nose-heavy"

  drag(tab, at(0, 0), at(7, 0))
  expect tab.texts(css(".items tbody tr")) == ["Battery 75 mm from the nose"]
  expect verdict(tab) == "Balanced" and figure(tab, "Total weight") == "15.6 g"

  tab.type("Grams of Battery", "2.5")
  tab.press("enter")
  expect verdict(tab) == "Unstable" and figure(tab, "Total weight") == "10.1 g"
  tab.click("Remove Battery")
  expect figure(tab, "Total weight") == "7.6 g"
}

test "each kind of item starts at its usual weight, on the model and clear of the others" {
  tab = open_plank([])
  for kind in Kind.all { tab.click("Add {kind.name}") }

  expect Kind.all.map(kind => tab.value("Grams of {kind.label}"))
    == ["8.0", "2.0", "3.7", "7.0", "0.8", "1.0"]
  expect tab.texts(css(".items tbody .wrap"))
    == [5, 45, 85, 125, 165, 205].map(mm => "{mm} mm from the nose")
  expect figure(tab, "Total weight") == "30.1 g"
}

test "weighing, dragging or removing an item leaves the others alone" {
  (servo, fin) = (item(:servo, 3.7, 15), item(:fin, 0.8, 38))
  tab = open_plank([servo, item(:battery, 8.0, 25), fin])
  tab.type("Grams of Battery", "12.5")
  tab.press("enter")
  drag(tab, at(25, 0), at(12, -4))
  expect stored_design(tab)?.items == some([servo, item(:battery, 12.5, 12, column: -4), fin])
  tab.click("Remove Battery")
  expect stored_design(tab)?.items == some([servo, fin])
}

test "a weight can have a decimal comma" {
  tab = open_plank([item(:battery, 8.0, 6)])
  tab.type("Grams of Battery", "9,5")
  tab.press("enter")
  expect figure(tab, "Total weight") == "17.1 g" and tab.value("Grams of Battery") == "9.5"
}

test "a weight that makes no sense changes nothing" {
  tab = open_plank([item(:battery, 8.0, 6)])
  tab.type("Grams of Battery", each("", "0", "-4", "heavy", "1001", "8.55", "1,000"))
  tab.press(each("enter", "tab"))
  expect figure(tab, "Total weight") == "15.6 g" and tab.is_disabled("Undo")
  expect tab.value("Grams of Battery") == "8.0"
  expect tab.is_visible("Battery: Enter a weight from 0.1 to 1000 g, with at most one decimal.")
}

test "a double click removes one item, and the other keeps its own weight" {
  tab = open_plank([item(:servo, 3.7, 15, column: -5), item(:servo, 9.0, 15, column: 5)])
  tab.double_click("Remove Servo 1")
  expect tab.texts(css(".items tbody tr")) == ["Servo 155 mm from the nose, 50 mm right"]
  expect tab.value("Grams of Servo") == "9.0"
}

test "a full list takes no more items, but still takes its ballast" {
  tab = open_plank(List.filled(40, item(:fin, 0.1, 30)))
  expect tab.is_disabled("Add servo")
  tab.click("Add it")
  tab.reload()
  expect verdict(tab) == "Balanced" and tab.count(css(".items tbody tr")) == 41
}

test "on a phone, the coin's field and every Remove button are in sight" {
  // The second list has the longest names and places.
  longest = List.filled(12, item(:receiver, 1000.0, 59, column: -40))
  (tab, count) = if each(true, false) { (open_tab("/"), 3) } else { (open_plank(longest), 12) }
  tab.resize(360, 740)
  boxes = tab.bounding_boxes(css("#coin, .items td button"))
  list = tab.bounding_box(css(".items"))
  expect boxes.size == count + 1 and list.x + list.width <= 360.0
  expect boxes.all(it => it.x >= list.x and it.x + it.width <= list.x + list.width)
  expect not tab.overflows_horizontally(css("html"))
}
