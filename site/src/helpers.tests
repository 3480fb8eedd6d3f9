import json
import test_tabs { BrowserTab, css, open_blank_tab }
import ./rules/design { Design }
import ./rules/grid { Cell }
import ./rules/items { Item }
import ./rules/saved { SavedGlider }
import ./rules/sketches { plank, trimmed_plank }

// Opens the page in a browser that has `text` stored under `key`.
pub fn open_storing(key: Str, text: Str) -> BrowserTab {
  tab = open_blank_tab()
  tab.store(:local, key, text)
  tab.visit("/")
  tab
}

pub fn saved_text(design: Design) -> Text { json.encode(SavedGlider(design)) }

pub fn open_with(design: Design) -> BrowserTab { open_storing("glider", saved_text(design)) }

// The Sparrow, on a touch screen of 360 by 740 px.
pub fn open_on_phone() -> BrowserTab {
  tab = open_blank_tab()
  tab.add_touch_screen()
  tab.resize(360, 740)
  tab.visit("/")
  tab
}

pub fn open_plank(items: [Item]) -> BrowserTab { open_with(Design { ..plank(), items }) }

pub fn open_trimmed() -> BrowserTab { open_with(trimmed_plank()) }

pub fn stored_design(tab: BrowserTab) -> Design? {
  json.try_decode<SavedGlider>(try tab.stored(:local, "glider"))?.restore()
}

pub fn verdict(tab: BrowserTab) -> Text { tab.texts(css(".verdict h2")).join("") }

pub fn figure(tab: BrowserTab, label: Str) -> Text? {
  tab.texts(css(".figures dd"))[try tab.texts(css(".figures dt")).find(label)]
}

// The verdict, the weight and the balance point, and then any "Glue and the rest".
pub fn reading(tab: BrowserTab) -> Text {
  place =
    [figure(tab, "Total weight"), figure(tab, "Balances at")].filter_map(it => it).join(" at ")
  "{verdict(tab)}, {place}{figure(tab, "Glue and the rest").map(glue => ", {glue}") else ""}"
}

pub fn choose_under_new(tab: BrowserTab, label: Str) {
  tab.click("New")
  tab.click(label)
}

pub fn open_as_file(tab: BrowserTab, text: [u8]) {
  tab.add_file("glider.json", "application/json", text)
  tab.type(css("input[type=file]"), "glider.json")
}

pub fn submit_weigh_in(tab: BrowserTab, grams: Str, from_nose: Str) {
  tab.type("Weight, g", grams)
  tab.type("Balance, mm from the nose", from_nose)
  tab.click("Weigh in")
}

pub fn enter_coin(tab: BrowserTab, grams: Str) {
  tab.type("One coin, g", grams)
  tab.press("enter")
}

pub fn point_at(tab: BrowserTab, cell: Cell) {
  tab.point_at(css("#board"), F64(cell.column), F64(cell.row) + 0.5)
}

// Drags the pointer without letting go.
pub fn hold(tab: BrowserTab, from: Cell, to: Cell) {
  point_at(tab, from)
  tab.pointer_down()
  point_at(tab, to)
}

pub fn drag(tab: BrowserTab, from: Cell, to: Cell) {
  hold(tab, from, to)
  tab.pointer_up()
}

// Drags a finger over the mat without lifting it.
pub fn hold_finger(tab: BrowserTab, from: Cell, to: Cell) {
  tab.finger_down(css("#board"), F64(from.column), F64(from.row) + 0.5)
  tab.finger_move(css("#board"), F64(to.column), F64(to.row) + 0.5)
}

pub fn drag_finger(tab: BrowserTab, from: Cell, to: Cell) {
  hold_finger(tab, from, to)
  tab.finger_up()
}

// Slides a finger along a slider without lifting it. `from` and `to` are pixels from its left end.
pub fn hold_slider(tab: BrowserTab, label: Str, from: F64, to: F64) {
  tab.finger_down(label, from, 8.0)
  tab.finger_move(label, to, 8.0)
}

// A reload works everything out again from what's saved. So if it changes nothing, the settings
// that showed were the ones that were saved, and the ones that the verdict and the advice followed.
pub fn expect_shown_is_used(tab: BrowserTab) {
  before = shown(tab)
  tab.reload()
  expect shown(tab) == before
}

fn shown(tab: BrowserTab) -> List<Text> {
  fields = ["Name", "One coin, g", "Grams of Battery", "Least margin", "Most margin"]
  fields.map(field => tab.value(field)) + tab.texts(css(".results, .flag, .suggested"))
}
