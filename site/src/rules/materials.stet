import json { Json }

// The weights are typical ones, in grams per square meter. Balsa is taken at 160 kg/m³.
// A sheet's name and `letter` stand for it in a saved glider, so they must never change.
pub table Sheet | label: Str        | grams_per_m2: u16 | letter: u8 {
  thin_foam     | "Foam 3 mm"       | 120               | 'f'
  thick_foam    | "Foam 6 mm"       | 200               | 'F'
  foam_board    | "Foam board 5 mm" | 300               | 'P'
  thin_balsa    | "Balsa 1.5 mm"    | 240               | 'b'
  thick_balsa   | "Balsa 3 mm"      | 480               | 'B'
  plywood       | "Plywood 1.5 mm"  | 1050              | 'W'
}

pub Sheet is Json
