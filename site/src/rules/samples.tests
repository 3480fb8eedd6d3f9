import ./balance { verdict }
import ./ballast
import ./battery
import ./estimate { Estimate }

test "each sample is out of balance, and ballast would mend it" {
  design = Sample.all[each(0..4)].build()
  expect verdict(design) != :balanced
  expect ballast.suggest(design, Estimate(design.airframe)) is some([_])
}

expect battery.suggest(trainer(), Estimate(trainer().airframe)) is not none

// The aim and the neutral point are stations. The advice is any ballast, and any battery's row.
fn findings(sample: Sample) -> Text {
  design = sample.build()
  estimate = Estimate(design.airframe)
  target = estimate.target(design) else panic("each has a wing")
  weights = ballast.suggest(design, estimate) else panic("ballast would mend each")
  advice = weights.map(it => "{it.grams} g in row {it.cell.row}").join(", ")
    + (battery.suggest(design, estimate).map(move => ", or row {move.to.row}") else "")
  "{target.front} to {target.back} of {target.neutral}: {advice}"
}

test findings {
  :trainer     => "22700 to 23438 of 24284: 8.4 g in row 4, or row 12"
  :flying_wing => "25674 to 26413 of 27006: 3.5 g in row 10, or row 10"
  :canard      => "36063 to 36911 of 37881: 0.4 g in row 5"
  :twin_boom   => "23639 to 24333 of 25128: 18.4 g in row 52, or row 18"
}
