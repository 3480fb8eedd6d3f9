import test_tabs
import ./helpers { figure, open_plank, stored_design }
import ./rules/sketches { item, plank }

with test_tabs

test "an open glider stays when the browser's copy is cleared" {
  tab = open_plank([])
  tab.store(:local, "glider", none)
  expect figure(tab, "Total weight") == "7.6 g"
}
