import test_tabs { css }
import ../helpers {
  drag, figure, open_plank, open_trimmed, open_with, reading, stored_design, submit_weigh_in,
  verdict,
}
import ../rules/sketches { at, item, plank_body, sketch, trimmed_plank }

with test_tabs

test "the page and the summary follow the weighed glider, and give the one on paper too" {
  tab = open_trimmed()
  expect not tab.is_visible("As weighed") and figure(tab, "On paper") is none
  submit_weigh_in(tab, "13.0", "142")
  figures: List<Text> = [
    "Total weight 13.0 g",
    "Balances at 142 mm",
    "On paper 11.2 g at 127 mm",
    "Glue and the rest +1.8 g",
    "Aim for 124 to 131 mm",
    "Neutral point 139 mm",
    "Stability margin -3.3%",
    "Span × length 410 × 400 mm",
    "Wing area 4.1 dm²",
    "Wing loading 3.2 g/dm²",
  ]
  expect tab.is_visible("As weighed") and tab.texts(css(".figures div")) == figures
  expect tab.texts(css(".verdict h2")) == ["Unstable"] and tab.texts(css(".flag")) == ["Unstable"]
  expect tab.attribute(css(".actual .halo"), "y1") == "14.2"

  tab.click("Templates")
  expect tab.has_text(css(".summary"), "As weighed") and tab.texts(css(".figures div")) == figures
  expect tab.texts(css(".outcome strong")) == ["Unstable."]
  expect tab.texts(css(".stamp")) == List.filled(6, "Unstable: not ready to fly")
}

test "a weighed glider is trimmed, weighed again, and forgotten, a step of Undo at a time" {
  tab = open_trimmed()
  submit_weigh_in(tab, "13.0", "142")
  expect tab.texts(css(".fix p")) == [
    "5.2 g of ballast 5 mm from the nose, in place of the 3.6 g it has. That's 1.6 g more in total.",
  ]
  tab.click("Swap it")
  expect reading(tab) == "Balanced, 14.6 g at 127 mm, +1.8 g"
  tab.click("Templates")
  expect tab.count(css(".stamp")) == 0

  tab.click("Design")
  submit_weigh_in(tab, "14,8", "129")
  expect reading(tab) == "Balanced, 14.8 g at 129 mm, +2.0 g"
  tab.click("Forget the weigh-in")
  expect reading(tab) == "Nose-heavy, 12.8 g at 111 mm" and tab.is_focused("Weigh in")
  expect not tab.is_visible("As weighed") and not tab.is_visible("Forget the weigh-in")

  for total in ["14.8 g", "14.6 g", "13.0 g", "11.2 g"] {
    tab.click("Undo")
    expect figure(tab, "Total weight") == total
  }

  expect tab.is_disabled("Undo")
}

test "moving, reweighing, removing and adding an item each change the weighed glider once" {
  tab = open_plank([item(:battery, 8.0, 7)])
  expect reading(tab) == "Balanced, 15.6 g at 128 mm"
  submit_weigh_in(tab, "17.0", "145")
  expect reading(tab) == "Unstable, 17.0 g at 145 mm, +1.4 g"
  expect tab.texts(css(".fix p"))
    == ["2.5 g of ballast 5 mm from the nose", "Or move the battery to 35 mm from the nose"]

  if each(true, false) { tab.click("Move it") } else { drag(tab, at(7, 0), at(3, 0)) }

  expect reading(tab) == "Balanced, 17.0 g at 126 mm, +1.4 g"
  tab.type("Grams of Battery", "9,0")
  tab.press("enter")
  expect reading(tab) == "Nose-heavy, 18.0 g at 121 mm, +1.4 g"
  tab.click("Remove Battery")
  expect reading(tab) == "Unstable, 9.0 g at 207 mm, +1.4 g"

  // (1865 + 7 × 5) g mm ÷ 16 g is 118.75 mm.
  tab.click("Add motor")
  expect reading(tab) == "Nose-heavy, 16.0 g at 119 mm, +1.4 g"
}

test "a glider that came out light needs less ballast" {
  tab = open_trimmed()
  submit_weigh_in(tab, "10.4", "115")
  expect reading(tab) == "Nose-heavy, 10.4 g at 115 mm, -0.8 g"
  expect tab.texts(css(".fix p")) == [
    "2.6 g of ballast 5 mm from the nose, in place of the 3.6 g it has. That's 1.0 g less in total.",
  ]
  tab.click("Swap it")
  expect reading(tab) == "Balanced, 9.4 g at 127 mm, -0.8 g"
}

test "the ends of the aim are rounded, so a weigh-in at one can be just outside the range" {
  tab = open_trimmed()
  expect figure(tab, "Aim for") == "124 to 131 mm"
  verdicts = ["123", "124", "130", "131"].map(from_nose => {
    submit_weigh_in(tab, "11.2", from_nose)
    verdict(tab)
  })

  expect verdicts == ["Nose-heavy", "Balanced", "Balanced", "Tail-heavy"]
}

test "a refused weigh-in gives its reason, and leaves nothing to undo" {
  tab = open_trimmed()
  for (grams, from_nose, reason) in [
    ("3.6", "127", "weigh nothing or less"),
    ("11.2", "274", "behind all the paint"),
    ("11.2", "1", "ahead of all the paint"),
    ("11.25", "127", "from 0.1 to 10000 g, with at most one decimal"),
    ("11.2", "127.5", "whole millimeters"),
    ("10000.1", "127", "from 0.1 to 10000 g"),
    ("11.2", "9000000000000000", "behind all the paint"),
    ("10,000", "127", "from 0.1 to 10000 g"),
    ("11.2", "", "whole millimeters"),
  ] {
    submit_weigh_in(tab, grams, from_nose)
    expect tab.has_text(css(".weigh-in [role=alert]"), reason)
    expect stored_design(tab) == trimmed_plank() and tab.is_disabled("Undo")
  }

  for from_nose in [273, 2] {
    submit_weigh_in(tab, "11.2", "{from_nose}")
    expect figure(tab, "Balances at") == "{from_nose} mm"
    expect tab.count(css(".weigh-in [role=alert]")) == 0
  }

  submit_weigh_in(tab, "3.6", "127")
  expect reading(tab) == "Nose-heavy, 11.2 g at 2 mm, +0.0 g"
}

test "a weigh-in of ten times the weight is taken, with a caution that isn't serious" {
  tab = open_trimmed()
  submit_weigh_in(tab, "112", "127")
  expect reading(tab) == "Balanced, 112.0 g at 127 mm, +100.8 g"
  expect tab.has_text(css(".caution"), "Check what you entered")
  expect tab.count(css(".tone-balanced")) == 2

  tab.click("Templates")
  expect tab.has_text(css(".summary .caution"), "Check what you entered")
  expect tab.count(css(".stamp, .doubts")) == 0
}

test "an empty mat can't be weighed in, and the reason goes once it's painted" {
  tab = open_with(Design {})
  submit_weigh_in(tab, "13", "5")
  expect tab.has_text(css(".weigh-in [role=alert]"), "Nothing is painted")
  drag(tab, at(10, 0), at(10, 5))
  expect tab.count(css(".weigh-in [role=alert]")) == 0
}

test "a glider with no wing shows the weigh-in that was entered" {
  tab = open_with(sketch([plank_body]))
  submit_weigh_in(tab, "1.9", "210")
  expect reading(tab) == "No wing yet, 1.9 g at 210 mm, +0.0 g"
}

test "a weigh-in can be made with the keys alone" {
  tab = open_trimmed()
  tab.focus("Weight, g")
  for key in ["1", "3", ",", "0", "tab", "1", "4", "2", "enter"] { tab.press(key) }

  expect reading(tab) == "Unstable, 13.0 g at 142 mm, +1.8 g"
  for key in ["tab", "tab", "enter"] { tab.press(key) }

  expect reading(tab) == "Balanced, 11.2 g at 127 mm"
}
