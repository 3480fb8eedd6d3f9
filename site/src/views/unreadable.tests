import json
import test_tabs { BrowserTab, css, open_blank_tab, open_tab }
import ../helpers { drag, figure, open_plank }
import ../rules/saved { SavedGlider }
import ../rules/sketches { at, plank }

with test_tabs

fn open_storing(key: Str, text: Str) -> BrowserTab {
  tab = open_blank_tab()
  tab.store(:local, key, text)
  tab.visit("/")
  tab
}

// The text of each file that the page offers.
fn offered(tab: BrowserTab) -> List<Text> {
  (before, count) = (tab.downloads().size, tab.count(css(".unreadable")))
  for i in 1..=count {
    tab.click(css(".unreadable:nth-child({i}) button", text: "Download it"))
  }

  tab.downloads()[before..].map(file => file.text())
}

test "a stored glider that can't be read is offered as a file, until that's dismissed" {
  text = json.encode(SavedGlider(plank())).replace(`"cell_mm":10`, `"cell_mm":0`)
  tab = open_storing("glider", text)
  expect tab.value("Name") == "Sparrow"
  expect tab.is_visible("Your stored glider couldn't be read.")

  untouched = figure(tab, "Total weight")
  drag(tab, at(40, 10), at(40, 30))
  painted = figure(tab, "Total weight")
  tab.reload()
  expect painted != untouched and figure(tab, "Total weight") == painted
  expect offered(tab) == [text]

  tab.click("Dismiss")
  expect offered(tab) == []
  tab.reload()
  expect offered(tab) == [] and figure(tab, "Total weight") == painted
}

test "a first visit has no such notice, and nor does a glider that can be read" {
  tab = if each(true, false) { open_tab("/") } else { open_plank([]) }
  expect offered(tab) == []
  tab.click("Add it")
  tab.reload()
  expect offered(tab) == []
}
