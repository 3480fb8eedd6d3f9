import ./layer { Plies }
import ./sketches { Patch, sketch }
import ./weight { weigh_airframe }

test "the cuts add up to the airframe's weight" (patches: List<Patch>, plies: Plies, stock: Stock) {
  var frame = sketch(patches).airframe
  frame.wing.plies = plies
  expect cuts(frame, stock).sum(cut => cut.micrograms) == weigh_airframe(frame, stock).micrograms
}
