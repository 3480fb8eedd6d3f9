import test_tabs { css }
import ../helpers { open_plank }
import ../rules/sketches { item }

with test_tabs

test "the suggestions are drawn where the advice puts them" {
  tab = open_plank([item(:battery, 8.0, 20)])

  // 15.56 g × (195.1 − 127.2) mm ÷ (127.2 − 5) mm is 8.65 g.
  expect tab.texts(css(".suggested text")) == ["8.7 g here", "Battery here"]
  expect tab.attribute(css(".suggested .kind-ballast"), "transform")
    == "translate(0 0.5) scale(0.125)"
  expect tab.attribute(css(".suggested .kind-battery"), "transform")
    == "translate(0 7.5) scale(0.125)"
  expect tab.attribute(css(".token .kind-battery"), "transform") == "translate(0 20.5) scale(0.125)"
}
