import test_tabs { BrowserTab, css, open_tab }
import ../helpers {
  choose_under_new, enter_coin, figure, open_as_file, open_plank, open_storing, reading, saved_text,
  stored_design, submit_weigh_in, verdict,
}
import ../rules/sketches { plank, trimmed_plank }

with test_tabs

fn own_weights(tab: BrowserTab) -> List<Text> {
  tab.texts(css(".stock button")).filter(text => text.contains("mine"))
}

fn told(tab: BrowserTab) -> List<Text> { tab.texts(css(".ballast-fix strong")) }

test "each sample can be opened and balanced" {
  tab = open_plank([])
  for sample in Sample.all {
    choose_under_new(tab, sample.label)
    tab.click("Add it")
    expect verdict(tab) == "Balanced"
  }
}

test "a saved file brings the glider back, and so does Undo" {
  tab = open_plank([])
  tab.type("Name", "Plank")
  tab.click("Save as a file")
  file = tab.downloads()[0]
  expect file.name == "Plank.json"

  choose_under_new(tab, "Empty mat")
  expect verdict(tab) == "No wing yet"
  if each(true, false) { open_as_file(tab, file.body) } else { tab.click("Undo") }

  expect figure(tab, "Total weight") == "7.6 g" and tab.value("Name") == "Plank"
}

test "a glider that a sample replaced can be brought back after a reload" {
  tab = open_plank([])
  choose_under_new(tab, "Swift, a flying wing")
  tab.reload()
  choose_under_new(tab, "Back to My glider, 7.6 g")
  expect stored_design(tab) == plank()
}

type Step = sample | empty_mat | open_file | reload | new_tab

test "whatever else is opened, in whichever tab, the person's glider can be brought back" {
  var tab = open_plank([])
  other = saved_text(Design { name: "Other" })
  for step in [Step.all[each(0..5)], Step.all[each(0..5)]] {
    match step {
      :sample => choose_under_new(tab, Sample.canard.label)
      :empty_mat => choose_under_new(tab, "Empty mat")
      :open_file => open_as_file(tab, other)
      :reload => tab.reload()
      :new_tab => tab = open_tab("/")
    }
  }

  if stored_design(tab) != plank() { choose_under_new(tab, "Back to My glider, 7.6 g") }

  expect stored_design(tab) == plank()
}

test "a file of something else is refused, and the glider stays" {
  tab = open_plank([])
  open_as_file(tab, each(`{}`, "", "hello"))
  expect tab.is_visible("That file isn't a glider saved from this page.")
  expect figure(tab, "Total weight") == "7.6 g"
}

test "a file of up to a million bytes is opened, and a larger one is refused" {
  (size, is_refused) = each((1_000_000, false), (1_000_001, true))
  tab = open_tab("/")
  open_as_file(tab, saved_text(plank()).pad_end(size))
  expect tab.is_visible("That file isn't a glider saved from this page.") == is_refused
  expect figure(tab, "Total weight") == if is_refused { "33.9 g" } else { "7.6 g" }
}

test "the spaces round a glider's name are left out of its file's name and its summary" {
  tab = open_tab("/")
  tab.type("Name", "  Wren ")
  tab.click("Save as a file")
  expect tab.downloads().map(file => file.name) == ["Wren.json"]
  tab.click("Templates")
  expect tab.texts(css(".summary > h2")) == ["Wren"]
}

test "sheets and a weigh-in stay with their glider, and with no other" {
  tab = open_tab("/")
  choose_under_new(tab, Sample.canard.label)
  tab.click("Weigh my sheets")
  tab.type("g/m² of Balsa 3 mm", "600")
  tab.click("Close")
  submit_weigh_in(tab, "11.0", "231")
  weighed = reading(tab)
  expect weighed.starts_with("Unstable, 11.0 g at 231 mm, ")

  match each("reload", "file", "put aside") {
    "reload" => tab.reload()
    "file" => {
      tab.click("Save as a file")
      choose_under_new(tab, "Empty mat")
      expect own_weights(tab) == [] and not tab.is_visible("As weighed")
      open_as_file(tab, tab.downloads()[0].body)
    }
    else => {
      choose_under_new(tab, Sample.trainer.label)
      expect own_weights(tab) == [] and reading(tab) == "Unstable, 33.9 g at 237 mm"
      tab.reload()
      choose_under_new(tab, "Back to Teal, 11.0 g")
    }
  }

  expect reading(tab) == weighed and tab.is_visible("As weighed")
  expect own_weights(tab) == ["Balsa 3 mm 600 g/m², mine"]
}

test "a coin stays with its glider, and with no other" {
  tab = open_tab("/")
  enter_coin(tab, "4.1")
  match each("reload", "file", "put aside") {
    "reload" => tab.reload()
    "file" => {
      tab.click("Save as a file")
      choose_under_new(tab, "Empty mat")
      expect tab.value("One coin, g") == ""
      open_as_file(tab, tab.downloads()[0].body)
    }
    else => {
      choose_under_new(tab, Sample.flying_wing.label)
      expect tab.value("One coin, g") == "" and told(tab) == ["3.5 g of ballast"]
      tab.reload()
      choose_under_new(tab, "Back to Sparrow, 33.9 g")
    }
  }

  expect tab.value("One coin, g") == "4.1" and told(tab) == ["2 coins (8.2 g)"]
}

// A part's rows as JSON, with `letters` in each from `first` to `last`.
fn old_rows(first: Int, last: Int, letters: Str) -> Text {
  json.encode(List.filled_by(60, row => if first <= row <= last { "{letters}" } else { "" }))
}

test "a glider that was saved before there were weigh-ins opens as it did, wherever it's kept" {
  text = """
    \{"name":"","cell_mm":10,"margin":\{"low":8,"high":15},
    "items":[\{"kind":"ballast","grams":3.6,"cell":\{"row":0,"column":0}}],
    "wing":\{"plies":1,"rows":{old_rows(10, 19, "f".repeat(21))}},
    "tail":\{"plies":1,"rows":{old_rows(36, 39, "f".repeat(8))}},
    "body":\{"plies":1,"rows":{old_rows(0, 39, "B")}}}
    """
  kept_in = each("glider", "put-aside", "file")
  tab = match kept_in {
    "glider" => open_storing("glider", text)
    "put-aside" => open_storing("put-aside", `{"gliders":[` + text + "]}")
    else => open_tab("/")
  }

  if kept_in == "put-aside" { choose_under_new(tab, "Back to My glider, 11.2 g") }
  if kept_in == "file" { open_as_file(tab, text) }

  expect reading(tab) == "Balanced, 11.2 g at 127 mm" and stored_design(tab) == trimmed_plank()
  expect own_weights(tab) == [] and tab.count(css(".unreadable, .caution")) == 0
  expect tab.value("One coin, g") == ""
}
