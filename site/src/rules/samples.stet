// Gliders to start from. Each is left out of balance, so that there's something to put right.
import ./airframe { Airframe }
import ./design { Design, Margin }
import ./grid { Cell, Column, Row }
import ./items { Item, Kind }
import ./shapes

pub table Sample | label: Str {
  trainer        | "Sparrow, a trainer"
  flying_wing    | "Swift, a flying wing"
  canard         | "Teal, a canard"
  twin_boom      | "Kite, a twin boom"
}

pub fn Sample.build(self) -> Design {
  match self {
    :trainer => trainer()
    :flying_wing => flying_wing()
    :canard => canard()
    :twin_boom => twin_boom()
  }
}

// One end of a panel, with its first and last rows.
data Rib { column: Column, front: Row, back: Row }

fn rib(column: Column, front: Row, back: Row) -> Rib { Rib { column, front, back } }

// The cells between two ribs, with straight edges.
fn panel(root: Rib, tip: Rib) -> List<Cell> {
  width = tip.column - root.column
  var cells = List<Cell>()
  for out in 0..=width {
    column = root.column + out
    front = (root.front * (width - out) + tip.front * out + width / 2) / width
    back = (root.back * (width - out) + tip.back * out + width / 2) / width
    cells += stick(column, front, back)
  }

  cells
}

fn stick(column: Column, front: Row, back: Row) -> List<Cell> {
  shapes.box(Cell { row: front, column }, Cell { row: back, column })
}

fn usual(kind: Kind, row: Row, column: Column = 0) -> Item {
  Item { kind, grams: kind.usual_grams, cell: Cell { row, column } }
}

fn trainer() -> Design {
  var frame = Airframe {}
  frame.wing.paint_all(panel(rib(0, 18, 30), rib(35, 21, 28)), :thin_foam)
  frame.wing.paint_all(panel(rib(36, 22, 28), rib(37, 23, 27)), :thin_foam)
  frame.wing.paint_all(panel(rib(0, 18, 19), rib(35, 21, 22)), :thin_balsa)
  frame.tail.paint_all(panel(rib(0, 49, 55), rib(12, 52, 55)), :thin_foam)
  frame.body.paint_all(stick(0, 4, 55) + stick(1, 5, 33), :thick_balsa)
  frame.body.plies = 2
  gear = [usual(:battery, 31), usual(:receiver, 18), usual(:fin, 52)]
  Design { name: "Sparrow", airframe: frame, items: gear }
}

fn flying_wing() -> Design {
  var frame = Airframe {}
  frame.wing.paint_all(panel(rib(0, 15, 33), rib(36, 33, 42)), :thick_foam)
  frame.wing.paint_all(panel(rib(8, 33, 35), rib(36, 40, 42)), :thin_balsa)
  frame.body.paint_all(panel(rib(0, 10, 33), rib(1, 11, 32)), :thick_balsa)
  gear = [
    usual(:battery, 15),
    usual(:receiver, 20),
    usual(:servo, 30, column: -12),
    usual(:servo, 30, column: 12),
    usual(:fin, 39, column: -36),
    usual(:fin, 39, column: 36),
  ]
  Design { name: "Swift", airframe: frame, items: gear, margin: Margin { low: 4, high: 9 } }
}

fn canard() -> Design {
  var frame = Airframe { cell_mm: 7 }
  frame.wing.paint_all(panel(rib(0, 37, 51), rib(32, 45, 53)), :thin_foam)
  frame.tail.paint_all(panel(rib(0, 10, 16), rib(14, 13, 16)), :thin_balsa)
  frame.body.paint_all(stick(0, 5, 53), :thick_balsa)
  frame.body.plies = 2
  gear = [usual(:fin, 50, column: -32), usual(:fin, 50, column: 32)]
  Design { name: "Teal", airframe: frame, items: gear }
}

fn twin_boom() -> Design {
  var frame = Airframe { cell_mm: 15 }
  frame.wing.paint_all(panel(rib(0, 20, 30), rib(14, 20, 30)), :foam_board)
  frame.wing.paint_all(panel(rib(14, 20, 30), rib(38, 22, 28)), :foam_board)
  frame.tail.paint_all(panel(rib(0, 47, 52), rib(12, 47, 52)), :thick_foam)
  frame.body.paint_all(panel(rib(0, 7, 32), rib(2, 9, 30)) + stick(9, 21, 52), :thick_balsa)
  frame.body.plies = 3
  gear = [
    Item { ..usual(:battery, 11), grams: 75.0 },
    usual(:fin, 50, column: -9),
    usual(:fin, 50, column: 9),
  ]
  Design { name: "Kite", airframe: frame, items: gear }
}
