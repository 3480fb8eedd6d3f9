import test_tabs { BrowserTab, css, open_blank_tab, open_tab }
import ../helpers {
  enter_coin, figure, open_plank, reading, stored_design, submit_weigh_in, verdict,
}
import ../rules/sketches { plank, trimmed_plank }

with test_tabs

test "each sample can be opened and balanced" {
  tab = open_plank([])
  for sample in Sample.all {
    tab.click("New")
    tab.click(sample.label)
    tab.click("Add it")
    expect verdict(tab) == "Balanced"
  }
}

test "a saved file brings the glider back, and so does Undo" {
  tab = open_plank([])
  tab.type("Name", "Plank")
  tab.click("Save as a file")
  file = tab.downloads()[0]
  expect file.name == "Plank.json"

  tab.click("New")
  tab.click("Empty mat")
  expect verdict(tab) == "No wing yet"
  if each(true, false) {
    tab.add_file(file.name, "application/json", file.body)
    tab.type(css("input[type=file]"), file.name)
  } else {
    tab.click("Undo")
  }

  expect figure(tab, "Total weight") == "7.6 g" and tab.value("Name") == "Plank"
}

test "a glider that a sample replaced can be brought back after a reload" {
  tab = open_plank([])
  tab.click("New")
  tab.click("Swift, a flying wing")
  tab.reload()
  tab.click("New")
  tab.click("Back to My glider, 7.6 g")
  expect stored_design(tab) == plank()
}

type Step = sample | empty_mat | open_file | reload | new_tab

test "whatever else is opened, in whichever tab, the person's glider can be brought back" {
  var tab = open_plank([])
  other = json.encode(SavedGlider(Design { name: "Other" }))
  for step in [Step.all[each(0..5)], Step.all[each(0..5)]] {
    match step {
      :sample => choose(tab, Sample.canard.label)
      :empty_mat => choose(tab, "Empty mat")
      :open_file => {
        tab.add_file("other.json", "application/json", other)
        tab.type(css("input[type=file]"), "other.json")
      }
      :reload => tab.reload()
      :new_tab => tab = open_tab("/")
    }
  }

  if stored_design(tab) != plank() { choose(tab, "Back to My glider, 7.6 g") }

  expect stored_design(tab) == plank()
}

fn choose(tab: BrowserTab, label: Str) {
  tab.click("New")
  tab.click(label)
}

test "a file of something else is refused, and the glider stays" {
  tab = open_plank([])
  tab.add_file("other.json", "application/json", each(`{}`, "", "hello"))
  tab.type(css("input[type=file]"), "other.json")
  expect tab.is_visible("That file isn't a glider saved from this page.")
  expect figure(tab, "Total weight") == "7.6 g"
}

fn open_text(tab: BrowserTab, text: [u8]) {
  tab.add_file("glider.json", "application/json", text)
  tab.type(css("input[type=file]"), "glider.json")
}

fn own_weights(tab: BrowserTab) -> List<Text> {
  tab.texts(css(".stock button")).filter(text => text.contains("mine"))
}

test "sheets and a weigh-in stay with their glider, and with no other" {
  tab = open_tab("/")
  choose(tab, Sample.canard.label)
  tab.click("Weigh my sheets")
  tab.type("g/m² of Balsa 3 mm", "600")
  tab.click("Close")
  submit_weigh_in(tab, "11.0", "231")
  weighed = reading(tab)
  expect weighed.starts_with("Unstable, 11.0 g at 231 mm, ")

  match each("reload", "file", "put aside") {
    "reload" => tab.reload()
    "file" => {
      tab.click("Save as a file")
      choose(tab, "Empty mat")
      expect own_weights(tab) == [] and not tab.is_visible("As weighed")
      open_text(tab, tab.downloads()[0].body)
    }
    else => {
      choose(tab, Sample.trainer.label)
      expect own_weights(tab) == [] and reading(tab) == "Unstable, 33.9 g at 237 mm"
      tab.reload()
      choose(tab, "Back to Teal, 11.0 g")
    }
  }

  expect reading(tab) == weighed and tab.is_visible("As weighed")
  expect own_weights(tab) == ["Balsa 3 mm 600 g/m², mine"]
}

fn told(tab: BrowserTab) -> List<Text> { tab.texts(css(".ballast-fix strong")) }

test "a coin stays with its glider, and with no other" {
  tab = open_tab("/")
  enter_coin(tab, "4.1")
  match each("reload", "file", "put aside") {
    "reload" => tab.reload()
    "file" => {
      tab.click("Save as a file")
      choose(tab, "Empty mat")
      expect tab.value("One coin, g") == ""
      open_text(tab, tab.downloads()[0].body)
    }
    else => {
      choose(tab, Sample.flying_wing.label)
      expect tab.value("One coin, g") == "" and told(tab) == ["3.5 g of ballast"]
      tab.reload()
      choose(tab, "Back to Sparrow, 33.9 g")
    }
  }

  expect tab.value("One coin, g") == "4.1" and told(tab) == ["2 coins (8.2 g)"]
}

// A part's rows as JSON, with `letters` in each from `first` to `last`.
fn old_rows(first: Int, last: Int, letters: Str) -> Text {
  json.encode(List.filled_by(60, row => if first <= row <= last { "{letters}" } else { "" }))
}

test "a glider that was saved before there were weigh-ins opens as it did, wherever it's kept" {
  text = """
    \{"name":"","cell_mm":10,"margin":\{"low":8,"high":15},
    "items":[\{"kind":"ballast","grams":3.6,"cell":\{"row":0,"column":0}}],
    "wing":\{"plies":1,"rows":{old_rows(10, 19, "f".repeat(21))}},
    "tail":\{"plies":1,"rows":{old_rows(36, 39, "f".repeat(8))}},
    "body":\{"plies":1,"rows":{old_rows(0, 39, "B")}}}
    """
  kept_in = each("glider", "put-aside", "file")
  tab = open_blank_tab()
  if kept_in == "glider" { tab.store(:local, "glider", text) }
  if kept_in == "put-aside" { tab.store(:local, "put-aside", `{"gliders":[` + text + "]}") }

  tab.visit("/")
  if kept_in == "put-aside" { choose(tab, "Back to My glider, 11.2 g") }
  if kept_in == "file" { open_text(tab, text) }

  expect reading(tab) == "Balanced, 11.2 g at 127 mm" and stored_design(tab) == trimmed_plank()
  expect own_weights(tab) == [] and tab.count(css(".unreadable, .caution")) == 0
  expect tab.value("One coin, g") == ""
}
