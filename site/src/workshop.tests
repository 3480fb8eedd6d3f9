import test_tabs
import ./helpers { figure, open_plank, stored_design }
import ./rules/sketches { plank }

with test_tabs

test "an open glider stays when the browser's copy is cleared" {
  tab = open_plank([])
  tab.store(:local, "glider", none)
  expect figure(tab, "Total weight") == "7.6 g"
}

test "only a glider can take an open glider's place, or its Undo" (written: Text?) {
  tab = open_plank([])
  tab.click("Add it")
  tab.store(:local, "glider", written)
  expect figure(tab, "Total weight") == "11.5 g"

  // The next change stores it again.
  tab.click("Undo")
  expect stored_design(tab) == plank()
}
