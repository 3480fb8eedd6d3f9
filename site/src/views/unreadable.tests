import test_tabs { BrowserTab, css, open_tab, wait }
import ../helpers { choose_under_new, drag, figure, open_plank, open_storing, saved_text }
import ../rules/sketches { at, plank }
import ../rules/weigh_in { with_weigh_in }

with test_tabs

// The text of each file that the page offers.
fn offered(tab: BrowserTab) -> List<Text> {
  (before, count) = (tab.downloads().size, tab.count(css(".unreadable")))
  for i in 1..=count {
    tab.click(css(".unreadable:nth-child({i}) button", text: "Download it"))
  }

  // A browser begins only ten downloads in 1.2 s.
  wait(2s)
  tab.downloads()[before..].map(file => file.text())
}

// With a new name, this saves both the glider and those that are put aside.
fn start_another(tab: BrowserTab, name: Str) {
  tab.type("Name", name)
  choose_under_new(tab, "Empty mat")
}

test "a stored glider that can't be read gives way to the sample" {
  expect open_storing("glider", "damaged").value("Name") == "Sparrow"
}

test "a stored glider that can't be read is offered as a file, until that's dismissed" {
  text = saved_text(plank()).replace(`"cell_mm":10`, `"cell_mm":0`)
  tab = open_storing("glider", text)
  expect tab.value("Name") == "Sparrow"
  expect tab.is_visible("Your stored glider couldn't be read.")

  untouched = figure(tab, "Total weight")
  drag(tab, at(40, 10), at(40, 30))
  painted = figure(tab, "Total weight")
  tab.reload()
  expect painted != untouched and figure(tab, "Total weight") == painted
  expect offered(tab) == [text]

  tab.click("Dismiss")
  expect offered(tab) == []
  tab.reload()
  expect offered(tab) == [] and figure(tab, "Total weight") == painted
}

test "a stored glider whose sheet, weigh-in or coin the page would never allow is offered as a file" {
  var design = with_weigh_in(plank(), 9.4, 200)
  design.stock.set(:thin_foam, 165)
  design.coin = 1.2

  // With the same moment, 4.6 g would balance 409 mm from the nose.
  (good, bad) = each(("165", "19"), ("9.4", "4.6"), ("1.2", "50.1"))
  text = saved_text(design).replace(good, bad)
  tab = open_storing("glider", text)
  expect tab.value("Name") == "Sparrow" and offered(tab) == [text]
}

test "no unreadable text is offered on a first visit, or for a glider that can be read" {
  tab = if each(true, false) { open_tab("/") } else { open_plank([]) }
  expect offered(tab) == []
  tab.click("Add it")
  tab.reload()
  expect offered(tab) == []
}

type Step = damage_glider | damage_shelf | change | start_another | reload | new_tab | dismiss

test "whatever is damaged, and whatever comes after, each text is on offer until it's dismissed" {
  set_time_limit(120s)

  // Each kind of step comes before and after each other.
  repeated = Step.all[each(0..7)]
  steps = Step.all.flat_map(other => [repeated, other])
  var waiting: List<Text> = [" \{ \"name\": \"Möwe\"\r\n"]
  var tab = open_storing("glider", waiting[0])
  for i, step in steps {
    match step {
      :damage_glider | :damage_shelf => {
        // The page has to have saved over the last text, or this would be what destroys it.
        start_another(tab, "Glider {i}")
        waiting.push("damaged at step {i}")
        key = if step == :damage_glider { "glider" } else { "put-aside" }
        tab.store(:local, key, "damaged at step {i}")
      }
      :change => tab.click("Add servo")
      :start_another => start_another(tab, "Glider {i}")
      :reload => tab.reload()
      :new_tab => tab = open_tab("/")
      :dismiss => if offered(tab).first() is some(first) {
        tab.click(css(".unreadable:first-child button", text: "Dismiss"))
        waiting.retain(text => text != first)
      }
    }

    expect offered(tab).sorted() == waiting.sorted()
  }
}

test "unreadable text can be dismissed before anything has been saved, and goes from every tab" {
  first = open_storing("glider", each("", "damaged"))
  second = open_tab("/")
  expect offered(second).size == 1
  first.click("Dismiss")
  expect offered(second) == []
  first.reload()
  expect offered(first) == [] and first.stored_keys(:local) == []
}

test "the offer of unreadable text lasts when there's no room to save, and isn't printed" {
  tab = open_storing("glider", "damaged")
  tab.set_storage_full(true)
  tab.click("Add it")
  tab.reload()
  expect offered(tab) == ["damaged"] and tab.is_visible("Download it")
  tab.set_printing(true)
  expect not tab.is_visible("Download it")
}

test "a double click dismisses only one of two notices" {
  tab = open_storing("glider", "first")
  tab.store(:local, "put-aside", "second")
  tab.double_click(css(".unreadable:first-child button", text: "Dismiss"))
  expect offered(tab) == ["second"]
}
