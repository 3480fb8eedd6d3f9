import test_tabs { css }
import ../helpers { figure, open_plank, open_with, reading, stored_design, verdict }
import ../rules/design { Design, Margin }
import ../rules/sketches { item, light_twin_boom_plank, plank, plank_wing, sketch }

with test_tabs

test "the suggested ballast balances the glider, and can be undone, redone and reloaded" {
  tab = open_plank([])
  expect tab.texts(css(".fix p")) == ["3.6 g of ballast 5 mm from the nose"]
  tab.click("Add it")
  expect verdict(tab) == "Balanced" and figure(tab, "Total weight") == "11.2 g"
  expect tab.count(css(".fix")) == 0
  tab.click("Undo")
  expect verdict(tab) == "Unstable" and tab.is_disabled("Undo")
  tab.click("Redo")
  tab.reload()
  expect verdict(tab) == "Balanced"
}

test "moving the battery balances the glider with no more weight" {
  tab = open_plank([item(:battery, 8.0, 20)])
  expect tab.texts(css(".battery-fix p")) == ["Or move the battery to 75 mm from the nose"]
  tab.click("Move it")
  expect verdict(tab) == "Balanced" and figure(tab, "Total weight") == "15.6 g"
}

test "of two batteries, the advice names the one to move" {
  tab = open_plank([item(:battery, 1.0, 12), item(:battery, 8.0, 20)])
  expect tab.texts(css(".battery-fix p")) == ["Or move Battery 2 to 75 mm from the nose"]
}

test "of two batteries that are alike, the first is moved" {
  tab = open_plank(List.filled(2, item(:battery, 8.0, 14)))
  expect tab.texts(css(".fix p"))
    == ["5.9 g of ballast 5 mm from the nose", "Or move Battery 1 to 55 mm from the nose"]
  tab.click("Move it")
  expect reading(tab) == "Balanced, 23.6 g at 127 mm"
}

test "the advice names the row of the list that its button changes" {
  (before, after, servos) = (each(0..3), each(0..2), each(0..2))
  spares = List.filled(2, item(:battery, 0.1, 12))
  gear = List.filled(servos, item(:servo, 0.1, 12)) + spares[..before] + [item(:battery, 8.0, 20)]
  tab = open_plank(gear + spares[..after])
  words = tab.texts(css(".battery-fix p"))[0].replace("the battery", "Battery")
  listed = tab.texts(css(".items tbody tr"))
  tab.click("Move it")
  changed = tab.texts(css(".items tbody tr")).filter(row => not listed.has(row))
  expect changed == [words.replace("Or move ", "").replace(" to ", " ")]
}

test "too much ballast is swapped for less" {
  tab = open_plank([item(:ballast, 9.0, 0)])
  expect tab.texts(css(".fix p")) == [
    "3.6 g of ballast 5 mm from the nose, in place of the 9.0 g it has. That's 5.4 g less in total.",
  ]
  tab.click("Swap it")
  expect verdict(tab) == "Balanced" and figure(tab, "Total weight") == "11.2 g"
}

test "the advice says how much more just when the ballast stays where it is" {
  (row, stays) = each((0, true), (1, false))
  tab = open_plank([item(:ballast, 1.0, 0), item(:ballast, 1.5, row)])
  expect tab.has_text(css(".fix p"), "in place of the 2.5 g it has")
  expect tab.has_text(css(".fix p"), "That's 1.1 g more in total.") == stays
  expect tab.has_text(css(".fix p"), "more") == stays
}

test "a tip weight is swapped like any ballast, and the advice says first that it will lean" {
  tab = open_plank([item(:servo, 4.0, 15, column: -5), item(:ballast, 1.0, 15, column: 20)])
  expect tab.count(css(".caution")) == 0
  expect tab.has_text(css(".ballast-fix"), "The swap will leave one side heavier")
  tab.click("Swap it")
  expect tab.has_text(css(".caution"), "One side is heavier")
}

test "the advice says first that taking a tip weight off will make the glider lean" {
  gear = [item(:servo, 4.0, 15, column: -5), item(:battery, 8.0, 6)]
  tab = open_plank(gear + [item(:ballast, 4.0, 19, column: 5)])
  expect tab.is_visible("Take it off")
  expect tab.texts(css(".lean")) == ["Taking it off will leave one side heavier."]
}

test "with the servo and the ballast on the center line, a swap has no warning" {
  tab = open_plank([item(:servo, 4.0, 15), item(:ballast, 1.0, 15)])
  expect tab.is_visible("Swap it") and not tab.has_text(css(".ballast-fix"), "heavier")
}

test "a suggestion warns just when its button would make a level glider lopsided" {
  // The ballast is a tip weight, too little of one, or a lump that steadies a small lean.
  (servo_column, ballast) = each(
    (-5, item(:ballast, 1.0, 15, column: 20)),
    (5, item(:ballast, 4.0, 19, column: -5)),
    (-5, item(:ballast, 0.1, 15, column: 20)),
    (0, item(:ballast, 1.0, 19, column: 20)),
    (-1, item(:ballast, 50.0, 30)),
  )

  // With its battery in row 5 it needs no ballast. In row 20, the battery could move instead.
  (row, fix) = each((5, ".ballast-fix"), (20, ".ballast-fix"), (20, ".battery-fix"))
  tab = open_plank([item(:servo, 4.0, 15, column: servo_column), ballast, item(:battery, 8.0, row)])
  if tab.count(css(fix)) == 0 { return }

  was_level = not tab.has_text(css(".results"), "One side is heavier")
  is_warned = tab.has_text(css(fix), "will leave one side heavier")
  tab.click(css("{fix} button"))
  expect is_warned == (was_level and tab.has_text(css(".results"), "One side is heavier"))
}

test "ballast that does harm is taken off" {
  tab = open_plank([item(:motor, 3.6, 0), item(:ballast, 9.0, 0)])
  expect tab.texts(css(".fix p")) == ["No ballast It balances without the 9.0 g it has"]
  tab.click("Take it off")
  expect verdict(tab) == "Balanced" and figure(tab, "Total weight") == "11.2 g"
}

test "taking either suggestion leaves everything else as it was" {
  (servo, small, fin) =
    (item(:servo, 3.7, 15, column: -5), item(:battery, 1.0, 12), item(:fin, 0.8, 38))
  (old_ballast, large) = (item(:ballast, 2.0, 3), item(:battery, 20.0, 20))
  design = Design {
    ..plank(),
    name: "Plank",
    margin: Margin { low: 5, high: 20 },
    items: [servo, old_ballast, small, large, fin],
  }

  tab = open_with(design)

  // Without ballast, it's 33.06 g with a moment of 6502.1 g mm, and the range's middle is 126.2 mm.
  (button, items) = each(
    ("Swap it", [servo, small, large, fin, item(:ballast, 19.2, 0)]),
    ("Move it", [servo, old_ballast, small, item(:battery, 20.0, 9), fin]),
  )
  tab.click(button)
  expect stored_design(tab) == Design { ..design, items }
}

test "a pair of weights is described as a pair" {
  tab = open_with(light_twin_boom_plank())
  expect tab.texts(css(".fix p")) == ["1.8 g on each side 5 mm from the nose, 60 mm out"]

  // At twice the scale, it's four times as heavy.
  tab.type("Cell size", "20 mm")
  expect tab.texts(css(".fix p")) == ["7.1 g on each side 10 mm from the nose, 120 mm out"]
  tab.click("Add it")
  expect verdict(tab) == "Balanced" and figure(tab, "Total weight") == "44.4 g"
}

test "the page says so when no ballast would do" {
  tab = open_with(Design { ..sketch([plank_wing]), margin: Margin { low: 26, high: 30 } })
  expect tab.has_text(css(".advice"), "Try a longer nose") and tab.count(css(".fix")) == 0
}

test "ballast that would be replaced doesn't decide which end is too short" {
  // The weight ahead of the wing makes it nose-heavy, but without that it's unstable.
  wing = Design { ..sketch([plank_wing]), margin: Margin { low: 26, high: 30 } }
  tab = open_with(Design { ..wing, items: [item(:ballast, 50.0, 0)] })
  expect verdict(tab) == "Nose-heavy" and tab.has_text(css(".advice"), "Try a longer nose")
}

test "the end that's asked for is the one that the range is beyond, whatever ballast is on" {
  needs_nose = each(true, false)
  weight = item(:ballast, each(0.1, 50.0, 1000.0), each(0, 15, 59))
  design = if needs_nose {
    Design { ..sketch([plank_wing]), margin: Margin { low: 26, high: 30 } }
  } else {
    Design { ..plank(), items: List.filled(6, item(:motor, 1000.0, 0)) }
  }

  tab = open_with(Design { ..design, items: design.items + List.filled(3, weight) })

  if verdict(tab) == "Balanced" { return }
  expect tab.has_text(css(".advice"), if needs_nose { "a longer nose" } else { "a longer tail" })
}

test "a heavy nose that no ballast would lift asks for a longer tail" {
  // 6 kg × (124 − 5) mm ÷ (395 − 124) mm is 2.6 kg, and a pair of weights is at most 2.
  tab = open_plank(List.filled(6, item(:motor, 1000.0, 0)))
  expect tab.has_text(css(".advice"), "Try a longer tail") and tab.count(css(".fix")) == 0
}
