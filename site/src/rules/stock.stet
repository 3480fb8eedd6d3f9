// What each of a glider's sheets weighs.
import ./materials { Sheet }

pub const least_density = 20
pub const most_density = 2000

// In grams per square meter.
pub type Density = Int where least_density <= it <= most_density

pub type Stock { densities: List<Density> } where densities.size == Sheet.all.size

pub fn Stock.new() -> Stock {
  claim every sheet: Sheet { result.density(sheet) == sheet.grams_per_m2 }

  Stock { densities: Sheet.all.map(sheet => Int(sheet.grams_per_m2)) }
}

pub fn Stock.density(self, sheet: Sheet) -> Density { @densities[Int(sheet)] }

pub fn Stock.is_own(self, sheet: Sheet) -> Bool { @density(sheet) != sheet.grams_per_m2 }

pub fn Stock.set(edit self, sheet: Sheet, density: Density) {
  claim every other: Sheet {
    @density(other) == if other == sheet { density } else { (old self).density(other) }
  }

  @densities[Int(sheet)] = density
}

pub const shortest_side = 1
pub const longest_side = 2000

// The length or width of an offcut, in millimeters.
pub type Side = Int where shortest_side <= it <= longest_side

// A microgram per square millimeter is a gram per square meter.
pub fn offcut_density(length: Side, width: Side, micrograms: Int) -> Density? {
  // It's the nearest whole, with halves up, and is none just when that isn't from 20 to 2000.
  claim match result {
    some(density) => -length * width <= 2 * (micrograms - density * length * width) < length * width
    none => 2 * micrograms < 39 * length * width or 2 * micrograms >= 4001 * length * width
  }

  area = length * width
  if micrograms <= 0 or micrograms > (most_density + 1) * area { return none }
  Density.of((2 * micrograms + area) / (2 * area))
}
