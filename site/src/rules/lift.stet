// Estimates the neutral point from strips of the wing and the tail. The body's lift is left out.
import ./airframe { Airframe }
import ./grid { Cell, Column, Row, column_count, last_column, row_count, stations_per_cell }
import ./layer { Layer }

// A surface in the wake of another meets air that has been slowed.
const wake_efficiency = 0.9

// In cells, each way. Anything larger parts one surface from another.
const largest_hole = 5

// This loose bound is enough to show that no sum over the strips overflows.
const most_strips = column_count * (row_count + 1)

// An unbroken run of cells in one column, from a leading edge back to a trailing edge.
pub data Strip { column: Column, front: Row, chord: Int } where 1 <= chord <= row_count - front

// The row after its last.
fn Strip.end(self) -> Int { @front + @chord }

// A thin sheet's lift acts a quarter of the way back.
pub fn Strip.lift_station(self) -> Int {
  @front * stations_per_cell + @chord * stations_per_cell / 4
}

spec fn Strip.has(self, cell: Cell) -> Bool {
  cell.column == @column and @front <= cell.row < @front + @chord
}

// `area` and `span` are in cells, and `mean_chord` and `lift_station` are in stations. A gap in the
// surface isn't part of its span.
pub data Surface { area: Int, span: Int, mean_chord: Int, lift_station: F64 }
  where 0 <= span <= most_strips
    and mean_chord >= stations_per_cell
    and mean_chord <= row_count * stations_per_cell

// The air meets one outline, whichever of it is painted as wing and whichever as tail.
pub fn outline_strips(airframe: Airframe) -> List<Strip> {
  claim result.size <= most_strips
  claim every cell: Cell {
    (airframe.wing.has(cell) or airframe.tail.has(cell)) == any strip in result { strip.has(cell) }
  }

  strips(cell => airframe.wing.has(cell) or airframe.tail.has(cell))
}

// Tail that joins the wing's front or back edge, as an elevon does, is part of the wing's strip.
pub fn wing_strips(airframe: Airframe) -> List<Strip> {
  claim result.size <= most_strips
  claim result.is_empty() == every cell: Cell { not airframe.wing.has(cell) }

  outline_strips(airframe).filter(strip => strip.crosses(airframe.wing))
}

fn Strip.crosses(self, painted: Layer) -> Bool {
  claim result == any cell: Cell { @has(cell) and painted.has(cell) }

  for row in @front..@end() {
    if painted.has(Cell { row, column: @column }) { return true }
  }

  false
}

fn strips(is_painted: fn(Cell) -> Bool) -> List<Strip> {
  // The strips are the painted cells, and no others.
  claim every cell: Cell {
    is_painted(cell) == any strip in result { strip.has(cell) }
  }

  var found = List<Strip>()
  for column in -last_column..last_column + 1 {
    invariant found.size <= (column + last_column) * (row_count + 1)
    invariant every cell: Cell {
      (cell.column < column and is_painted(cell)) == any strip in found { strip.has(cell) }
    }

    var chord = 0
    for row in 0..row_count + 1 {
      invariant found.size <= (column + last_column) * (row_count + 1) + row
      invariant 0 <= chord <= row and (row <= row_count or chord == 0)
      invariant every cell: Cell {
        if cell.column == column and row - chord <= cell.row < row { is_painted(cell) }
      }

      invariant every cell: Cell {
        ((cell.column, cell.row) < (column, row - chord) and is_painted(cell))
          == any strip in found { strip.has(cell) }
      }

      if row < row_count and is_painted(Cell { row, column }) {
        chord += 1
      } else if chord > 0 {
        found.push(Strip { column, front: row - chord, chord })
        chord = 0
      }
    }
  }

  found
}

// Each strip counts for as much as its area.
pub fn surface(parts: [Strip]) -> Surface? {
  require parts.size <= most_strips
  claim never panics

  if parts.is_empty() { return none }

  area = parts.sum(strip => strip.chord)
  proof sum_le(parts, strip => strip.chord, strip => strip.chord * strip.chord)
  prove parts.sum(strip => strip.chord * strip.chord) <= row_count * area
  Surface {
    area,
    span: Set.of(parts.map(strip => strip.column)).size,
    mean_chord: parts.sum(strip => strip.chord * strip.chord) * stations_per_cell / area,
    lift_station: F64(parts.sum(strip => strip.chord * strip.lift_station())) / F64(area),
  }
}

fn Surface.aspect_ratio(self) -> F64 { F64(@span * @span) / F64(@area) }

// How much lift the surface gains as the nose rises. A stubby one gains less for its area.
fn Surface.lift_gain(self) -> F64 { F64(@area) * @aspect_ratio() / (@aspect_ratio() + 2.0) }

// The share of its gain that the rear surface keeps. The front one turns the air down and slows it,
// but only as far out as its own span.
fn share_kept(front: Surface, rear: Surface) -> F64 {
  downwash = min(4.0 / (front.aspect_ratio() + 2.0), 1.0)
  in_wake = min(F64(front.span) / F64(rear.span), 1.0)
  kept = min(wake_efficiency * (1.0 - downwash), share_kept_close_up(front, rear))
  in_wake * kept + (1.0 - in_wake)
}

// The downwash above is for a surface that's well behind. Close up, the front one takes more of the
// lift, until two that touch are neutral at a quarter of their joint chord. This is thin-airfoil
// theory, with one vortex for each.
fn share_kept_close_up(front: Surface, rear: Surface) -> F64 {
  arm = rear.lift_station - front.lift_station
  max(arm - F64(front.mean_chord) / 2.0, 0.0) / (arm + F64(rear.mean_chord) / 2.0)
}

// Sorts the strips into surfaces, such as a canard, a wing and a tail. A surface runs out from the
// center line with one strip in each column, apart from holes, and carries on across a gap in its
// span.
pub fn surfaces(outline: [Strip]) -> List<Surface> {
  require outline.size <= most_strips
  claim never panics

  var halves = List<List<Strip>>()
  right = bridge_holes(outline).filter(strip => strip.column >= 0)
  for strip in right.sorted_by(strip => (strip.column, -strip.chord)) {
    match half_continued_by(strip, halves) {
      some(index) => halves[index].push(strip)
      none => halves.push([strip])
    }
  }

  halves.filter_map(
    half => surface(outline.filter(strip => half.any(whole => whole.takes_in(strip))))
  )
}

// Whether this strip of the right half includes the start of `other`, or of its mirror image.
fn Strip.takes_in(self, other: Strip) -> Bool {
  @column == other.column.abs() and @front <= other.front < @end()
}

// Joins the strips on each side of a small hole, so that what's behind it isn't taken for a second
// wing.
fn bridge_holes(outline: [Strip]) -> List<Strip> {
  var bridged = List<Strip>()
  for strip in outline {
    if edit bridged.last() is some(ahead) and is_hole_between(ahead, strip, outline) {
      ahead.chord = strip.end() - ahead.front
    } else {
      bridged.push(strip)
    }
  }

  bridged
}

fn is_hole_between(ahead: Strip, behind: Strip, outline: [Strip]) -> Bool {
  claim if result { ahead.end() < behind.front }

  gap = behind.front - ahead.end()
  if ahead.column != behind.column or gap < 1 or gap > largest_hole { return false }

  sides = outline.filter(side => side.front < ahead.end() and behind.front < side.end())
  sides.any(side => 0 < ahead.column - side.column <= largest_hole)
    and sides.any(side => 0 < side.column - ahead.column <= largest_hole)
}

// Of the halves whose tips are inboard of the strip and level with it, the one that comes nearest.
fn half_continued_by(strip: Strip, halves: [List<Strip>]) -> Size? {
  claim if result is some(index) { index < halves.size }

  for column in reverse 0..strip.column {
    found = halves.find_where(
      half => half.last() is some(tip) and tip.column == column and tip.is_level_with(strip)
    )
    if found is not none { return found }
  }

  none
}

// Meeting at a corner is enough.
fn Strip.is_level_with(self, other: Strip) -> Bool {
  @front <= other.end() and other.front <= @end()
}

// The station at which the surfaces' gains in lift balance. Each flies in the wake of all that are
// ahead of it.
pub fn neutral_station(lifting: [Surface]) -> F64 {
  var total = 0.0, moment = 0.0
  for rear in lifting {
    var gain = rear.lift_gain()
    for front in lifting {
      if front.lift_station < rear.lift_station { gain *= share_kept(front, rear) }
    }

    total += gain
    moment += gain * rear.lift_station
  }

  moment / total
}

pub fn neutral_point(airframe: Airframe) -> Int {
  neutral = neutral_station(surfaces(outline_strips(airframe)))
  neutral.round().to_int_clamped(0, row_count * stations_per_cell)
}

// Where the neutral point would be if the bare body that's ahead of `neutral` lifted too, as one
// more surface.
pub fn neutral_with_nose(airframe: Airframe, neutral: Int) -> F64 {
  nose = strips(cell => {
    is_bare = not airframe.wing.has(cell) and not airframe.tail.has(cell)
    airframe.body.has(cell) and is_bare and grid.station_of(cell.row) < neutral
  })

  var lifting = surfaces(outline_strips(airframe))
  if surface(nose) is some(found) { lifting.push(found) }

  neutral_station(lifting)
}
