import json { Json }
import ./grid { Cell }

// A hobbyist's scales read to a tenth of a gram.
pub type Tenths = Decimal(1)

pub const least_weight: Tenths = 0.1
pub const heaviest_item: Tenths = 1000.0

pub type Grams = Tenths where least_weight <= it <= heaviest_item

pub const most_tenths = heaviest_item.units
pub const micrograms_per_tenth = 100_000

pub table Kind | label: Str | usual_grams: Grams {
  battery      | "Battery"  | 8.0
  receiver     | "Receiver" | 2.0
  servo        | "Servo"    | 3.7
  motor        | "Motor"    | 7.0
  fin          | "Fin"      | 0.8
  ballast      | "Ballast"  | 1.0
}

// Items aren't mirrored, so one that's off the center line is on that side alone.
pub data Item is Json { kind: Kind, grams: Grams, cell: Cell }

pub fn Item.micrograms(self) -> Int { @grams.units * micrograms_per_tenth }
