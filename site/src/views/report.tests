import test_tabs { css }
import ../helpers { open_plank, open_with, verdict }
import ../rules/design { Design }
import ../rules/sketches { item }

with test_tabs

test "the plank's figures are those worked out by hand" {
  expect open_plank([]).texts(css(".figures div")) == [
    "Total weight 7.6 g",
    "Balances at 185 mm",
    "Aim for 124 to 131 mm",
    "Neutral point 139 mm",
    "Stability margin -45.9%",
    "Span × length 410 × 400 mm",
    "Wing area 4.1 dm²",
    "Wing loading 1.8 g/dm²",
  ]
}

test "each verdict says how far off the balance is" {
  (nose, title, detail) = each(
    (item(:motor, 2.0, 0), "Unstable", "balances 8 mm behind the neutral point"),
    (item(:motor, 3.0, 0), "Tail-heavy", "balances 3 mm behind your range"),
    (item(:motor, 3.2, 0), "Tail-heavy", "balances less than 1 mm behind your range"),
    (item(:motor, 3.6, 0), "Balanced", "balances inside your range"),
    (item(:motor, 5.0, 0), "Nose-heavy", "balances 11 mm ahead of your range"),
  )
  tab = open_plank([nose])
  expect verdict(tab) == title and tab.has_text(css(".verdict p"), detail)
  expect tab.texts(css(".flag")) == [title]
}

test "the marks on the mat are where the figures say" {
  tab = open_plank([])
  expect tab.attribute(css(".range rect"), "y") == "12.366"
  expect tab.attribute(css(".range rect"), "height")?.to_float()?.to_fixed(3) == "0.700"
  expect tab.attribute(css(".neutral line"), "y1") == "13.866"
  expect tab.attribute(css(".actual .halo"), "y1")?.to_float()?.to_fixed(2) == "18.46"
  expect tab.attribute(css(".actual .balance-symbol"), "transform")
      ?.starts_with("translate(0 18.46")
    == true
}

test "an empty mat asks for a wing" {
  tab = open_with(Design {})
  expect verdict(tab) == "No wing yet"
  expect tab.texts(css(".figures div")) == ["Total weight 0.0 g"]
  expect tab.count(css(".marks text")) == 0
}

test "an item that's off the model is weighed, and pointed out" {
  tab = open_plank([item(:servo, 3.7, 50)])
  expect tab.has_text(css(".caution"), "An item is off the model.")
  expect tab.texts(css(".figures dd"))[0] == "11.3 g"
}
