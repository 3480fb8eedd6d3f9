// Splits each part's full-size template over sheets of paper. Lengths are in millimeters, from the
// center line and from the board's top edge.
import ./airframe { Airframe, Part }
import ./grid { Cell }
import ./outline { Point, smooth_edges }

// With its border and captions, a tile this size fits both A4 and Letter.
pub const tile_width = 170
pub const tile_height = 205

// `row` and `column` count from 1, and say where the tile goes among the part's others.
pub data Tile { row: Int, column: Int, left: Int, top: Int }

data Area { left: Int, top: Int, right: Int, bottom: Int }

// The tiles that have something on them. The wing's always include the balance mark, which is
// `mark` down the center line, even if that's ahead of the wing.
pub fn tiles_for(frame: Airframe, part: Part, mark: Int?) -> List<Tile> {
  cells = frame.layer(part).cells()
  var wanted = cells.map(cell => area_of(cell, frame.cell_mm))

  // A smoothed edge can stray half a cell outside the cells.
  for corners in smooth_edges(cells) {
    for i, from in corners {
      wanted.push(area_between(from, corners[(i + 1) % corners.size], frame.cell_mm))
    }
  }

  if part == :wing and mark is some(y) {
    wanted.push(Area { left: -1, top: y - 1, right: 1, bottom: y + 1 })
  }

  var tiles = List<Tile>()
  whole = bounds(wanted) else return tiles
  for row, top in starts(whole.top, whole.bottom, tile_height) {
    for column, left in starts(whole.left, whole.right, tile_width) {
      tile = Tile { row: row + 1, column: column + 1, left, top }
      if wanted.any(area => tile.overlaps(area)) { tiles.push(tile) }
    }
  }

  tiles
}

// Where each tile starts, in the shortest line of them that's centered on a stretch and covers it.
fn starts(from: Int, to: Int, size: Int) -> List<Int> {
  count = (to - from).ceil_div(size)
  first = from - (count * size - (to - from)) / 2
  List.filled_by(count, i => first + i * size)
}

fn area_of(cell: Cell, cell_mm: Int) -> Area {
  (middle, half) = (cell.column * cell_mm, cell_mm.ceil_div(2))
  Area {
    left: middle - half,
    top: cell.row * cell_mm,
    right: middle + half,
    bottom: (cell.row + 1) * cell_mm,
  }
}

fn area_between(from: Point, to: Point, cell_mm: Int) -> Area {
  scale = F64(cell_mm)
  Area {
    left: as_int((min(from.x, to.x) * scale).floor()),
    top: as_int((min(from.y, to.y) * scale).floor()),
    right: as_int((max(from.x, to.x) * scale).ceil()),
    bottom: as_int((max(from.y, to.y) * scale).ceil()),
  }
}

fn as_int(rounded: F64) -> Int { rounded.to_int() else panic("an outline is on the board") }

fn bounds(areas: [Area]) -> Area? {
  Area {
    left: try areas.map(area => area.left).min(),
    top: try areas.map(area => area.top).min(),
    right: try areas.map(area => area.right).max(),
    bottom: try areas.map(area => area.bottom).max(),
  }
}

fn Tile.overlaps(self, area: Area) -> Bool {
  @left < area.right
    and area.left < @left + tile_width
    and @top < area.bottom
    and area.top < @top + tile_height
}
