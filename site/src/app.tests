import test_tabs { BrowserTab, css, open_blank_tab, open_tab }
import ./helpers { enter_coin, figure, open_with, reading, submit_weigh_in }
import ./rules/airframe { Part }
import ./rules/design { Margin }
import ./rules/sketches { Patch, at, item, sketch }

with test_tabs

test "the page opens on a glider of foam and balsa, with its marks" {
  tab = open_tab("/")
  expect tab.count(css(".part-wing .thin_foam")) == 1
    and tab.count(css(".part-body .thick_balsa")) == 1
  expect tab.texts(css(".marks text")) == ["Aim here", "Neutral point", "Balances here"]
}

test "the Sparrow is balanced with the figures that README.md gives" {
  tab = open_tab("/")
  expect reading(tab) == "Unstable, 33.9 g at 237 mm" and figure(tab, "Neutral point") == "203 mm"
  expect figure(tab, "Aim for") == "187 to 194 mm"
    and tab.is_visible("Your range: 8% to 15% margin")
  expect tab.texts(css(".ballast-fix p")) == ["8.4 g of ballast 5 mm from the nose"]
  tab.click("Add it")
  expect reading(tab) == "Balanced, 42.3 g at 191 mm"
  tab.click("Templates")
  expect tab.texts(css(".balance-mark text"))
    == List.filled(10, "Balance here, 191 mm from the nose")
}

test "both screens fit a phone and a tablet" {
  tab = open_tab("/")
  tab.resize(each(360, 660, 800), 800)
  expect not tab.overflows_horizontally(css("html"))
  submit_weigh_in(tab, "1000", "240")
  expect not tab.overflows_horizontally(css("html"))
  tab.click("Templates")
  expect not tab.overflows_horizontally(css("html"))
}

test "the heaviest design that there can be is weighed exactly, and can be printed" {
  set_time_limit(120s)
  var design =
    sketch(Part.all.map(part => Patch { part, sheet: :plywood, from: at(0, 0), to: at(59, 40) }))
  design.airframe.cell_mm = 20
  design.stock.set(:plywood, 2000)
  for part in Part.all { design.airframe.layer(part).plies = 6 }
  design.items = List.filled(40, item(:battery, 1000.0, 59, column: 40))
    + List.filled(2, item(:ballast, 1000.0, 59))

  // That's 18 layers of 4,860 cells at 0.8 g, and 42 kg of items.
  tab = open_with(design)
  expect figure(tab, "Total weight") == "111984.0 g" and tab.texts(css(".flag")) == ["Unstable"]
  tab.click("Templates")
  expect tab.count(css(".stamp")) == 180
}

test "coins balance a glider of a hundred kilograms, whose moments are near the browser's limit" {
  set_time_limit(120s)
  var design = sketch(Part.all.map(part => {
    Patch { part, sheet: :plywood, from: at(if part == :body { 0 } else { 12 }, 0), to: at(59, 40) }
  }))

  design.airframe.cell_mm = 20
  design.stock.set(:plywood, 2000)
  for part in Part.all { design.airframe.layer(part).plies = 6 }
  design.items = List.filled(39, item(:motor, 1000.0, 0)) + [item(:motor, 1000.0, 22)]
  design.margin = Margin { low: 2, high: 3 }
  tab = open_with(design)
  expect tab.texts(css(".advice p")) == ["1000.0 g of ballast 10 mm from the nose"]
  enter_coin(tab, "47")
  expect tab.texts(css(".advice p")) == ["21 coins (987.0 g) 10 mm from the nose"]
  tab.click("Add it")
  expect reading(tab) == "Balanced, 101639.8 g at 410 mm"
}

test "the heaviest weigh-in is shown exactly, at the very back of the largest mat" {
  var design = sketch([Patch { part: :wing, from: at(0, 0), to: at(59, 1) }])
  design.airframe.cell_mm = 20
  tab = open_with(design)
  submit_weigh_in(tab, "10000", "1200")
  tab.reload()

  // On paper, it has 180 cells at 0.048 g.
  expect reading(tab) == "Unstable, 10000.0 g at 1200 mm, +9991.4 g"
}

test "the page survives random use" {
  set_time_limit(120s)
  open_tab("/").run_random_steps(80)
}

// Whether the control that has the focus is wholly in the window, and clear of the mat's panel. The
// screen and the table of items are stops too, and may be too tall for that, so part of them will
// do.
fn is_focus_in_sight(tab: BrowserTab, height: Int) -> Bool {
  box = tab.bounding_box(css(":focus"))
  mat = tab.bounding_box(css(".bench > .table-top"))
  is_below_mat = box.x < mat.x + mat.width
    and mat.x < box.x + box.width
    and tab.count(css(":is(.toolbox, .results, .lists) :focus")) == 1
  top = if is_below_mat { max(mat.y + mat.height, 0.0) } else { 0.0 }
  in_sight = min(box.y + box.height, F64(height)) - max(box.y, top)
  in_sight > if tab.count(css(":focus:has(table)")) == 1 { 20.0 } else { box.height - 1.0 }
}

// Presses `key` until `last` has the focus, and lists the stops that are out of sight.
fn hidden_stops(tab: BrowserTab, height: Int, key: Str, last: Str) -> List<Text> {
  var hidden = List<Text>()
  for _ in 0..200 {
    tab.press(key)
    if not is_focus_in_sight(tab, height) { hidden.push(tab.name_of(css(":focus"))) }
    if tab.is_focused(last) { return hidden }
  }

  panic("the focus never reached {last}")
}

test "the focus is never behind the mat, which stays in sight" {
  set_time_limit(120s)
  (width, height) = each((683, 768), (360, 740))
  tab = open_tab("/")
  tab.resize(width, height)
  tab.focus("How it works")
  expect hidden_stops(tab, height, "tab", "Remove Fin") == []
  mat = tab.bounding_box(css("#board"))
  expect mat.y >= 0.0 and mat.y + mat.height <= F64(height)
  expect hidden_stops(tab, height, "shift+tab", "How it works") == []
}

test "the focus stays in sight in any window, with a touch screen's controls and a long list" {
  set_time_limit(120s)

  // The mat stays put from 577 px high and up to 703 px wide. These are the corners of that, and
  // just outside it.
  (width, height) = each((320, 577), (703, 577), (360, 740), (703, 1000), (360, 576), (704, 577))
  tab = open_blank_tab()
  tab.add_touch_screen()
  tab.resize(width, height)
  tab.visit("/")
  for _ in 0..5 { tab.click("Add servo") }

  tab.focus("How it works")
  expect hidden_stops(tab, height, "tab", "Remove Servo 5") == []
  expect hidden_stops(tab, height, "shift+tab", "How it works") == []
}
