import ./airframe { CellSize }
import ./sketches { Patch, at, plank, sketch }

expect tiles_for(Airframe {}, :tail, 100) == []
expect tiles_for(plank().airframe, :wing, 124).map(tile => tile.left) == [-255, -85, 85]
expect tiles_for(plank().airframe, :body, 124).map(tile => tile.top) == [-5, 200]

test "no paper is spent on the gap between two booms" {
  frame = sketch([Patch { part: :body, from: at(0, 20), to: at(9, 20) }]).airframe
  expect tiles_for(frame, :body, none).map(tile => tile.column) == [1, 3]
}

test "every corner of every cell is on a tile, and so is the mark" (
  patches: List<Patch>,
  cell_mm: CellSize,
  mark: i16,
) {
  frame = Airframe { ..sketch(patches).airframe, cell_mm }
  tiles = tiles_for(frame, :wing, Int(mark))
  expect is_printed(tiles, 0.0, F64(mark))
  for cell in frame.wing.cells() {
    for (across, down) in [(-0.5, 0.0), (0.5, 0.0), (-0.5, 1.0), (0.5, 1.0)] {
      expect is_printed(
        tiles,
        (F64(cell.column) + across) * F64(cell_mm),
        (F64(cell.row) + down) * F64(cell_mm),
      )
    }
  }
}

test "a smoothed edge that slopes past its cells' tiles gets a tile too" {
  painted = sketch([
    Patch { part: :wing, from: at(0, 0), to: at(9, 40) },
    Patch { part: :wing, from: at(0, 0), to: at(10, 8) },
    Patch { part: :wing, from: at(0, 0), to: at(19, 1) },
  ])

  // Four tiles meet at (170, 200), in the corner of the step. Its slope goes from (170, 210) to
  // (240, 200).
  expect is_printed(
    tiles_for(Airframe { ..painted.airframe, cell_mm: 20 }, :wing, none),
    184.0,
    208.0,
  )
}

type Front = Int where 0 <= it < 20
type Back = Int where 20 <= it < 60
type Tip = Int where 10 <= it <= 40

test "all of a tapered wing's cutting line is on a tile, at every scale" (
  root: (Front, Back),
  end: (Front, Back),
  tip: Tip,
) {
  frame = sketch(List.filled_by(tip + 1, column => Patch {
    part: :wing,
    from: at(root.0 + (end.0 - root.0) * column / tip, column),
    to: at(root.1 + (end.1 - root.1) * column / tip, column),
  })).airframe

  corners = smooth_edges(frame.wing.cells())[0]

  for cell_mm in 5..=20 {
    tiles = tiles_for(Airframe { ..frame, cell_mm }, :wing, none)
    for i, from in corners {
      to = corners[(i + 1) % corners.size]
      for along in [0.0, 0.125, 0.25, 0.5, 0.75, 0.875] {
        (x, y) = (from.x + (to.x - from.x) * along, from.y + (to.y - from.y) * along)
        expect is_printed(tiles, x * F64(cell_mm), y * F64(cell_mm))
      }
    }
  }
}

fn is_printed(tiles: [Tile], x: F64, y: F64) -> Bool {
  tiles.any(tile => 0.0 <= x - F64(tile.left) <= 170.0 and 0.0 <= y - F64(tile.top) <= 205.0)
}
