import ./sketches { Patch, at, plank_wing, sketch }

fn surveyed(design: Design) -> Survey { Survey(design, Estimate(design.airframe)) }

test "distances are from the model's own nose, at the design's scale" {
  var design = sketch([plank_wing])
  design.airframe.cell_mm = 20
  survey = surveyed(design)
  expect survey.from_nose(12_500.0) == 50
  expect survey.margin() == -26.7
  expect survey.wing_area() == 16.4
  expect survey.wing_loading()?.to_fixed(3) == "1.200"
}

expect surveyed(Design {}).margin() is none and surveyed(Design {}).wing_loading() is none

test "the model's extent takes in a tail that's wider than its wing" {
  survey = surveyed(sketch([plank_wing, Patch { part: :tail, from: at(2, 0), to: at(3, 25) }]))
  expect (survey.front, survey.end, survey.reach) == (2000, 20_000, 25)
  expect (survey.span(), survey.length()) == (510, 180)
}
