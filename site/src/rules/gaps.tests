import ./airframe { Part }
import ./balance { target_for }
import ./design { Design }
import ./estimate { Estimate }
import ./lattice { painted_through }
import ./sketches { Patch, at, sketch }
import ./strips { WingSize, wing_size, wing_strips }
import ./survey { Survey }

// Each text is a row from the center line out. W is wing, T is tail, B is body and X is all three.
fn drawn(rows: [Str]) -> Airframe {
  var frame = Airframe {}
  for row, text in rows {
    for column, letter in text.bytes {
      if letter is 'W' | 'X' { frame.wing.paint(at(row, column), :thin_foam) }
      if letter is 'T' | 'X' { frame.tail.paint(at(row, column), :thin_foam) }
      if letter is 'B' | 'X' { frame.body.paint(at(row, column), :thin_foam) }
    }
  }

  frame
}

fn wing_cells(row: Str) -> Int? { wing_size(wing_strips(drawn([row])))?.area }

test wing_cells {
  "BBW"  => 5
  "WBBW" => 7
  "XBX"  => 5
  "WBT"  => 1
  "TBW"  => 2
  "XBT"  => 1
  "BTBW" => 2
  "WB.W" => 3
  ".BW"  => 2
  "WBB"  => 1
  "BTBT" => none
}

test "a gap that counts as tail is part of the wing's strip, if it joins the wing's edge" {
  expect wing_size(wing_strips(drawn(["WWW", "WBT"]))) == WingSize { area: 10, mean_chord: 2000 }
}

test "body at the mat's edge doesn't reach round to the next row" {
  row = "W" + "B".repeat(40)
  expect wing_size(wing_strips(drawn([row, row]))) == WingSize { area: 2, mean_chord: 2000 }
}

// A few columns of a small glider, whose paint gives way to that of one part, or to none.
data Inlay { part: Part?, front: Int, length: Int, column: Int, width: Int }
  where 0 <= front <= 11 and 0 <= length <= 11 and 0 <= column <= 9 and 0 <= width <= 2

type Inlays = List<Inlay> where it.size <= 6
type BoomColumn = Int where 0 <= it <= 9

// Each starts as a wing and a tail with a boom through them.
fn inlaid(boom: BoomColumn, others: [Inlay]) -> Airframe {
  var patches: List<Patch> = [
    Patch { part: :wing, from: at(2, 0), to: at(5, 9) },
    Patch { part: :tail, from: at(9, 0), to: at(10, 5) },
  ]
  for inlay in [Inlay { part: :body, front: 0, length: 11, column: boom, width: 0 }] + others {
    from = at(inlay.front, inlay.column)
    to = at(inlay.front + inlay.length, inlay.column + inlay.width)
    for part in Part.all {
      patches.push(Patch {
        part,
        sheet: if inlay.part == part { :thin_foam } else { none },
        from,
        to,
      })
    }
  }

  sketch(patches).airframe
}

test "the air meets a glider just as it would if its filled gaps were painted through" (
  boom: BoomColumn,
  others: Inlays,
) {
  frame = inlaid(boom, others)
  whole = painted_through(frame)
  (found, wanted) = (Estimate(frame), Estimate(whole))
  expect (found.neutral, found.with_nose) == (wanted.neutral, wanted.with_nose)

  // With no body, there's no gap to fill.
  bodiless = Airframe { ..whole, body: Airframe {}.body }
  margin = Design {}.margin
  expect target_for(frame, margin) == target_for(bodiless, margin)
  expect Survey(Design { airframe: frame }, found).wing == wing_size(wing_strips(bodiless))
}
