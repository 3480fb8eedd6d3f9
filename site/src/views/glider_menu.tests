import test_tabs { css }
import ../helpers { figure, open_plank, stored_design, verdict }
import ../rules/sketches { plank }

with test_tabs

test "each sample can be opened and balanced" {
  tab = open_plank([])
  for sample in Sample.all {
    tab.click("New")
    tab.click(sample.label)
    tab.click("Add it")
    expect verdict(tab) == "Balanced"
  }
}

test "a saved file brings the glider back, and so does Undo" {
  tab = open_plank([])
  tab.type("Name", "Plank")
  tab.click("Save as a file")
  file = tab.downloads()[0]
  expect file.name == "Plank.json"

  tab.click("New")
  tab.click("Empty mat")
  expect verdict(tab) == "No wing yet"
  if each(true, false) {
    tab.add_file(file.name, "application/json", file.body)
    tab.type(css("input[type=file]"), file.name)
  } else {
    tab.click("Undo")
  }

  expect figure(tab, "Total weight") == "7.6 g" and tab.value("Name") == "Plank"
}

test "a glider that a sample replaced can be brought back after a reload" {
  tab = open_plank([])
  tab.click("New")
  tab.click("Swift, a flying wing")
  tab.reload()
  tab.click("New")
  tab.click("Back to My glider, 7.6 g")
  expect stored_design(tab) == plank()
}

test "a file of something else is refused, and the glider stays" {
  tab = open_plank([])
  tab.add_file("other.json", "application/json", each(`{}`, "", "hello"))
  tab.type(css("input[type=file]"), "other.json")
  expect tab.is_visible("That file isn't a glider saved from this page.")
  expect figure(tab, "Total weight") == "7.6 g"
}
