import ./lattice { lifting_cells }
import ./sketches { Patch, at, plank_tail, plank_wing, sketch }

test "a slot parts the strips, and a gap in the middle has none" {
  halves = Patch { part: :wing, from: at(0, 3), to: at(8, 7) }
  slot = Patch { part: :wing, sheet: none, from: at(4, 0), to: at(4, 40) }

  // There are 20 strips of 4 cells.
  expect wing_size(wing_strips(sketch([halves, slot]).airframe))
    == WingSize { area: 80, mean_chord: 4000 }
}

test "long strips count for more than short ones, and the center strip counts once" {
  root = Patch { part: :wing, from: at(0, 0), to: at(7, 0) }
  tips = Patch { part: :wing, from: at(6, 1), to: at(7, 1) }

  // The mean chord is (64 + 4 + 4) / 12.
  expect wing_size(wing_strips(sketch([root, tips]).airframe))
    == WingSize { area: 12, mean_chord: 6000 }
}

test "an elevon is part of the wing's chord, and a tail that stands apart isn't" {
  elevon = Patch { part: :tail, from: at(20, 0), to: at(21, 20) }
  expect wing_size(wing_strips(sketch([plank_wing, elevon, plank_tail]).airframe))
    == WingSize { area: 492, mean_chord: 12_000 }
}

test "the strips hold each cell that the air meets once" (patches: List<Patch>) {
  frame = sketch(patches).airframe
  cells = planform_strips(Planform(frame))
    .flat_map(strip => List.filled_by(strip.chord, i => at(strip.front + i, strip.column)))
  expect cells.sorted_by(cell => cell.index()) == lifting_cells(frame)
}
