// Small gliders for the tests, whose figures can be worked out by hand.
import ./design { Design }
import ./grid { Cell, Column, Row }
import ./airframe { Part }
import ./items { Grams, Item, Kind }
import ./materials { Sheet }
import ./shapes

pub fn at(row: Row, column: Column) -> Cell { Cell { row, column } }

pub fn item(kind: Kind, grams: Grams, row: Row, column: Column = 0) -> Item {
  Item { kind, grams, cell: at(row, column) }
}

pub data Patch { part: Part, sheet: Sheet? = some(:thin_foam), from: Cell, to: Cell }

pub fn sketch(patches: [Patch]) -> Design {
  var design = Design {}
  for patch in patches {
    design.airframe.layer(patch.part).paint_all(shapes.box(patch.from, patch.to), patch.sheet)
  }

  design
}

// The wing is 410 by 100 mm, and weighs 4.92 g at 150 mm from the nose.
pub const plank_wing = Patch { part: :wing, from: at(10, 0), to: at(19, 20) }

// The tail is 150 by 40 mm, and weighs 0.72 g at 380 mm.
pub const plank_tail = Patch { part: :tail, from: at(36, 0), to: at(39, 7) }

// The body is 10 by 400 mm, and weighs 1.92 g at 200 mm.
pub const plank_body = Patch { part: :body, sheet: :thick_balsa, from: at(0, 0), to: at(39, 0) }

pub fn plank() -> Design { sketch([plank_wing, plank_tail, plank_body]) }

// It weighs 11.16 g, and balances at 126.7 mm.
pub fn trimmed_plank() -> Design { Design { ..plank(), items: [item(:ballast, 3.6, 0)] } }

// The plank's body, moved out to `column`. Off the center line, that makes two booms.
pub fn booms(column: Column, sheet: Sheet = :thick_balsa) -> Patch {
  Patch { part: :body, sheet, from: at(0, column), to: at(39, column) }
}

pub fn plank_with(body: Patch) -> Design { sketch([plank_wing, plank_tail, body]) }

// Its booms are 50 mm out, and weigh 1.92 g each.
pub fn twin_boom_plank() -> Design { plank_with(booms(5)) }

// Its booms are 60 mm out and half as heavy, so it weighs and balances as the plank does.
pub fn light_twin_boom_plank() -> Design { plank_with(booms(6, sheet: :thin_balsa)) }
