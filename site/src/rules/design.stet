import ./airframe { Airframe }
import ./items { Item }

pub const least_margin = 2
pub const most_margin = 30

pub type Percent = Int where least_margin <= it <= most_margin

// How far ahead of the neutral point the glider should balance, in percent of the wing's mean
// chord.
pub data Margin { low: Percent, high: Percent } where low < high

pub data Design {
  name: Text = "",
  airframe: Airframe = Airframe {},
  items: List<Item> = [],
  margin: Margin = Margin { low: 8, high: 15 },
}
