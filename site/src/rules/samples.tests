import ./balance { verdict }
import ./ballast
import ./battery

test "each sample is out of balance, and ballast would mend it" {
  design = Sample.all[each(0..4)].build()
  expect verdict(design) != :balanced
  expect ballast.suggest(design) is some([_])
}

expect battery.suggest(Sample.trainer.build()) is not none
