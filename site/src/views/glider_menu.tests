import test_tabs { BrowserTab, css, open_tab }
import ../helpers { figure, open_plank, stored_design, verdict }
import ../rules/sketches { plank }

with test_tabs

test "each sample can be opened and balanced" {
  tab = open_plank([])
  for sample in Sample.all {
    tab.click("New")
    tab.click(sample.label)
    tab.click("Add it")
    expect verdict(tab) == "Balanced"
  }
}

test "a saved file brings the glider back, and so does Undo" {
  tab = open_plank([])
  tab.type("Name", "Plank")
  tab.click("Save as a file")
  file = tab.downloads()[0]
  expect file.name == "Plank.json"

  tab.click("New")
  tab.click("Empty mat")
  expect verdict(tab) == "No wing yet"
  if each(true, false) {
    tab.add_file(file.name, "application/json", file.body)
    tab.type(css("input[type=file]"), file.name)
  } else {
    tab.click("Undo")
  }

  expect figure(tab, "Total weight") == "7.6 g" and tab.value("Name") == "Plank"
}

test "a glider that a sample replaced can be brought back after a reload" {
  tab = open_plank([])
  tab.click("New")
  tab.click("Swift, a flying wing")
  tab.reload()
  tab.click("New")
  tab.click("Back to My glider, 7.6 g")
  expect stored_design(tab) == plank()
}

type Step = sample | empty_mat | open_file | reload | new_tab

test "whatever else is opened, in whichever tab, the person's glider can be brought back" {
  var tab = open_plank([])
  other = json.encode(SavedGlider(Design { name: "Other" }))
  for step in [Step.all[each(0..5)], Step.all[each(0..5)]] {
    match step {
      :sample => choose(tab, Sample.canard.label)
      :empty_mat => choose(tab, "Empty mat")
      :open_file => {
        tab.add_file("other.json", "application/json", other)
        tab.type(css("input[type=file]"), "other.json")
      }
      :reload => tab.reload()
      :new_tab => tab = open_tab("/")
    }
  }

  if stored_design(tab) != plank() { choose(tab, "Back to My glider, 7.6 g") }

  expect stored_design(tab) == plank()
}

fn choose(tab: BrowserTab, label: Str) {
  tab.click("New")
  tab.click(label)
}

test "a file of something else is refused, and the glider stays" {
  tab = open_plank([])
  tab.add_file("other.json", "application/json", each(`{}`, "", "hello"))
  tab.type(css("input[type=file]"), "other.json")
  expect tab.is_visible("That file isn't a glider saved from this page.")
  expect figure(tab, "Total weight") == "7.6 g"
}
