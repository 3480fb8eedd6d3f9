import ../rules/estimate { Estimate }
import ../rules/sketches { item, plank }

// No page test can show this, since no planform is known whose estimate is rough.
test "a rough estimate takes the green from Balanced, and is named with the other warnings" {
  design = Design { ..plank(), items: [item(:ballast, 3.6, 0)] }
  var figures = Survey(design, Estimate(design.airframe))
  expect tone(figures) == "balanced"

  figures.cautions = [:rough]
  expect tone(figures) == "doubtful"
  expect explanation(figures)
    == "It balances inside your range. Check before flying: the estimate is rough."

  figures.cautions = [:adrift, :lopsided, :wide_body, :rough]
  expect warning(figures)
    == "Check before flying: an item is off the model, the body may lift, the estimate is rough."
}
