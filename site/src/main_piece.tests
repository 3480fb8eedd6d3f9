// What the page shows of a glider that's in more than one piece.
import test_tabs { css }
import ./helpers { figure, open_with, reading, submit_weigh_in }
import ./rules/design { Design }
import ./rules/grid
import ./rules/samples { Sample }
import ./rules/shapes
import ./rules/sketches {
  Patch, at, item, plank_body, plank_tail, plank_wing, sketch, twin_boom_plank,
}

with test_tabs

const in_pieces = "Some painted cells don't touch the rest."

fn slit_sparrow(column: grid.Column) -> Design {
  var design = Sample.trainer.build()
  design.airframe.wing.paint_all(shapes.box(at(0, column), at(59, column)), none)
  design
}

test "the Sparrow's middle is still the model when its outer panels are cut off" {
  tab = open_with(slit_sparrow(9))
  expect reading(tab) == "Unstable, 33.6 g at 237 mm"
  expect figure(tab, "Neutral point") == "228 mm" and figure(tab, "Aim for") == "212 to 220 mm"
  expect tab.texts(css(".items tbody tr"))[1] == "Receiver 145 mm from the nose"
  expect tab.texts(css(".ballast-fix p")) == ["3.3 g of ballast 5 mm from the nose"]
  expect tab.has_text(css(".caution"), in_pieces)

  submit_weigh_in(tab, "33.6", "237")
  expect figure(tab, "On paper") == "33.6 g at 237 mm"
  expect tab.has_text(css(".verdict p"), "balances 9 mm behind the neutral point")
  expect tab.texts(css(".ballast-fix p")) == ["3.3 g of ballast 5 mm from the nose"]
}

test "the Sparrow keeps its nose when its outer panels are cut off a little further in or out" {
  expect figure(open_with(slit_sparrow(each(8, 10, 11))), "Balances at") == "237 mm"
}

test "a stray dab of paint carries nothing, and isn't taken for the nose" {
  short_body = Patch { ..plank_body, from: at(4, 0) }
  dab = Patch { part: :body, from: at(0, 0), to: at(0, 0) }
  tab = open_with(Design {
    ..sketch([plank_wing, plank_tail, short_body, dab]),
    items: [item(:battery, 4.0, 20)],
  })

  // The nose is at 40 mm, and 11.38 g × (194.3 − 127.2) mm ÷ (127.2 − 45) mm is 9.3 g. The battery
  // would have to be on the dab.
  expect tab.texts(css(".fix p")) == ["9.3 g of ballast 5 mm from the nose"]
  expect figure(tab, "Aim for") == "84 to 91 mm"
}

test "halves that don't touch are pointed out, and still take a weight each" {
  var design = twin_boom_plank()
  between = shapes.box(at(0, 0), at(59, 2))
  design.airframe.wing.paint_all(between, none)
  design.airframe.tail.paint_all(between, none)
  tab = open_with(design)
  expect reading(tab) == "Unstable, 8.6 g at 185 mm" and figure(tab, "Aim for") == "110 to 117 mm"
  expect tab.has_text(css(".caution"), in_pieces)
  expect tab.texts(css(".advice p")) == ["2.8 g on each side 5 mm from the nose, 50 mm out"]

  tab.click("Add it")
  expect reading(tab) == "Balanced, 14.2 g at 114 mm" and tab.has_text(css(".caution"), in_pieces)
}

test "an item on loose paint is ahead of the nose, and isn't called off the model" {
  short_body = Patch { ..plank_body, from: at(6, 0) }
  dab = Patch { ..plank_body, to: at(0, 0) }
  tab = open_with(Design {
    ..sketch([plank_wing, plank_tail, short_body, dab]),
    items: [item(:battery, 3.6, 0)],
  })

  expect reading(tab) == "Balanced, 10.9 g at 69 mm" and figure(tab, "Aim for") == "64 to 71 mm"
  expect tab.count(css(".caution")) == 1 and tab.has_text(css(".caution"), in_pieces)
  expect tab.texts(css(".items tbody tr")) == ["Battery 55 mm ahead of the nose"]

  tab.click("Templates")
  expect tab.texts(css(".summary ul li")) == ["Battery, 3.6 g: 55 mm ahead of the nose"]
  expect tab.texts(css(".overview .aim text")) == ["Aim here", "64 to 71 mm"]
  expect tab.texts(css(".balance-mark text")) == List.filled(6, "Balance here, 67 mm from the nose")
  expect tab.count(css(".stamp, .doubts")) == 0
}
