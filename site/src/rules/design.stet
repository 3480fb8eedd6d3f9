import json { Json }
import ./airframe { Airframe }
import ./items { Item }

// This keeps the largest moment well below 2^53, past which a browser has no exact integers.
pub const most_items = 40

pub const least_margin = 2
pub const most_margin = 30

pub type Percent = Int where least_margin <= it <= most_margin

// How far ahead of the neutral point the glider should balance, in percent of the wing's mean
// chord.
pub data Margin is Json { low: Percent, high: Percent } where low < high

pub data Design {
  name: Text = "",
  airframe: Airframe = Airframe {},
  items: List<Item> = [],
  margin: Margin = Margin { low: 8, high: 15 },
}
