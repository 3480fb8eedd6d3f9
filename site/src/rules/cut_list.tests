import ./layer { Plies }
import ./sketches { Patch, sketch }
import ./weight { weigh_airframe }

test "the cuts add up to the airframe's weight" (patches: List<Patch>, plies: Plies) {
  var frame = sketch(patches).airframe
  frame.wing.plies = plies
  expect cuts(frame).sum(cut => cut.micrograms) == weigh_airframe(frame).micrograms
}
