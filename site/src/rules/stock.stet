// What each of a glider's sheets weighs.
import ./materials { Sheet }

// In grams per square meter.
pub type Density = Int where 20 <= it <= 2000

pub type Stock { densities: List<Density> } where densities.size == Sheet.all.size

pub fn Stock.new() -> Stock {
  claim every sheet: Sheet { result.density(sheet) == sheet.grams_per_m2 }

  Stock { densities: Sheet.all.map(sheet => Int(sheet.grams_per_m2)) }
}

pub fn Stock.density(self, sheet: Sheet) -> Density { @densities[Int(sheet)] }

pub fn Stock.is_own(self, sheet: Sheet) -> Bool { @density(sheet) != sheet.grams_per_m2 }

pub fn Stock.set(edit self, sheet: Sheet, density: Density) {
  claim every other: Sheet {
    @density(other) == if other == sheet { density } else { (old self).density(other) }
  }

  @densities[Int(sheet)] = density
}
