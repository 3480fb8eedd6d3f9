import ./lattice { lattice_neutral }

type Rounds = Int where 0 <= it <= 20
type Holes = List<Cell> where it.size <= 60

test "however few rounds it gets, an estimate is near the lattice's or is called rough" (
  rounds: Rounds,
  holes: Holes,
) {
  // A swept wing and a tail, with the holes folded onto them.
  gaps = Set.of(holes.map(hole => (hole.row % 24, hole.column.abs() % 13)))
  planform = grid.all_cells().filter(cell => {
    (row, column) = (cell.row, cell.column)
    is_painted = (column <= 12 and 0 <= row - column <= 8) or (column <= 4 and 22 <= row <= 24)
    column >= 0 and is_painted and not gaps.has((row, column))
  })

  found = neutral_point(cell => planform.has(cell), rounds)
  if rounds <= 3 { expect found.is_rough }

  // That's 3% of the shortest chord that there can be.
  expect found.is_rough or (F64(found.station) - lattice_neutral(planform)).abs() <= 30.0
}

type Pattern = solid | checkers | slats | combs | pinholes | diagonals | delta | speckles

fn Pattern.has(self, cell: Cell) -> Bool {
  (row, column) = (cell.row, cell.column)
  match self {
    :solid => true
    :checkers => (row + column) % 2 == 0
    :slats => row % 2 == 0
    :combs => column % 2 == 0
    :pinholes => row % 4 != 0 or column % 4 != 0
    :diagonals => (row + column) % 7 != 0
    :delta => 3 * column <= 2 * row
    :speckles => cell.index() * cell.index() % 1009 > 50
  }
}

test "planforms that fill the mat settle with rounds to spare" {
  pattern = Pattern.all[each(0..8)]
  expect not neutral_point(cell => pattern.has(cell), most_rounds: 30).is_rough
}
