import test_tabs
import ./helpers { figure, open_plank, stored_design }
import ./rules/sketches { plank }

with test_tabs

test "an open glider stays when the browser's copy is cleared" {
  tab = open_plank([])
  tab.store(:local, "glider", none)
  expect figure(tab, "Total weight") == "7.6 g"
}

test "only a glider can take an open glider's place, or its Undo" {
  tab = open_plank([])
  tab.click("Add it")
  good = tab.stored(:local, "glider") else panic("it has been stored")
  damaged: List<Text?> = [
    none,
    "",
    "null",
    `{}`,
    good.first_bytes(99),
    good.replace("ballast", "anvil"),
  ]
  tab.store(:local, "glider", damaged[each(0..6)])
  expect figure(tab, "Total weight") == "11.2 g"

  // The next change stores it again.
  tab.click("Undo")
  expect stored_design(tab) == plank()
}
