import ./balance { verdict }
import ./ballast
import ./battery
import ./estimate { Estimate }

test "each sample is out of balance, and ballast would mend it" {
  design = Sample.all[each(0..4)].build()
  expect verdict(design) != :balanced
  expect ballast.suggest(design, Estimate(design.airframe)) is some([_])
}

expect battery.suggest(trainer(), Estimate(trainer().airframe)) is not none
