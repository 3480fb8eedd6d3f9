import test_tabs { css }
import ./helpers { open_plank }
import ./rules/sketches { item }

with test_tabs

test "the browser's Print command takes in a weight that's still being typed" {
  tab = open_plank([item(:battery, 8.0, 6)])
  tab.type("Grams of Battery", "2")
  tab.set_printing(true)
  expect tab.texts(css(".summary ul li")) == ["Battery, 2.0 g: 65 mm from the nose"]
  expect tab.texts(css(".outcome strong")) == ["Unstable."]
}
