// The coins or washers that a builder trims with, which all weigh the same.
import ./items { Grams, Tenths, least_weight }

pub const heaviest_coin: Tenths = 50.0

pub type Coin = Tenths where least_weight <= it <= heaviest_coin

// How many coins make `grams`, if a whole number of them do.
pub fn count_in(grams: Grams, coin: Coin?) -> Int? {
  each = (try coin).units
  if grams.units % each == 0 { grams.units / each } else { none }
}

// The numbers of coins from `least` to `most`, which may be none at all.
pub data Counts { least: Int, most: Int }

pub fn Counts.has(self, count: Int) -> Bool { @least <= count <= @most }

// Keeps the counts that leave `start` at zero or more, if each coin adds `step` to it.
pub fn Counts.keeping(self, start: Int, step: Int) -> Counts {
  claim every count: Int {
    result.has(count) == (@has(count) and start + count * step >= 0)
  }

  if step > 0 {
    return Counts { ..self, least: max(@least, (-start).ceil_div(step)) }
  }

  if step < 0 {
    return Counts { ..self, most: min(@most, start.floor_div(-step)) }
  }

  if start >= 0 { self } else { Counts { least: 1, most: 0 } }
}

// The count that comes closest to `wanted`, if each adds `step`, and the smaller of two.
pub fn Counts.closest(self, wanted: Int, step: Int) -> Int? {
  require step > 0
  claim (result is none) == (@least > @most)
  claim if result is some(best) {
    @has(best) and every count: Int {
      if @has(count) { is_as_close(best * step, count * step, wanted) }
    }
  }

  if @least > @most { return none }
  (2 * wanted - step).ceil_div(2 * step).clamp(@least, @most)
}

// Whether `chosen` is closer to `wanted` than `other` is, or is as close and no heavier.
pub spec fn is_as_close(chosen: Int, other: Int, wanted: Int) -> Bool {
  (miss, other_miss) = ((chosen - wanted).abs(), (other - wanted).abs())
  miss < other_miss or (miss == other_miss and chosen <= other)
}
