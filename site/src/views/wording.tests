import ../rules/estimate { Estimate }
import ../rules/sketches { at, item, plank, plank_wing, sketch }

// No page test can show this, since no planform is known whose estimate is rough.
test "a rough estimate takes the green from Balanced, and is named with the other warnings" {
  design = Design { ..plank(), items: [item(:ballast, 3.6, 0)] }
  var figures = Survey(design, Estimate(design.airframe))
  expect tone(figures) == "balanced"

  figures.cautions = [:rough]
  expect tone(figures) == "doubtful"
  expect explanation(figures)
    == "It balances inside your range. Check before flying: the estimate is rough."

  figures.cautions = [:adrift, :lopsided, :wide_body, :rough]
  expect warning(figures)
    == "Check before flying: an item is off the model, the body may lift, the estimate is rough."
}

test "a place is given from the model's own nose, at the design's scale" {
  var design = sketch([plank_wing])
  design.airframe.cell_mm = 20
  figures = Survey(design, Estimate(design.airframe))
  expect place_text(figures, at(12, -3)) == "50 mm from the nose, 60 mm left"
  expect place_text(figures, at(9, 0)) == "10 mm ahead of the nose"
}
