import ./ballast
import ./battery
import ./design { Design }
import ./estimate { Estimate }
import ./items
import ./shapes
import ./sketches { Patch, at, item, plank_body, plank_tail, plank_wing, sketch }
import ./survey { Survey }

test "the main piece is the largest, with its mirror image even if the two don't touch" {
  halves = Patch { ..plank_wing, from: at(10, 3) }
  frame = sketch([Patch { ..plank_body, to: at(5, 0) }, halves, plank_tail]).airframe
  expect frame.main_piece() == sketch([halves]).airframe
}

test "halves that don't touch are in pieces, though neither is loose" {
  frame = sketch([Patch { ..plank_wing, from: at(10, 1) }]).airframe
  expect frame.is_in_pieces() and frame.main_piece() == frame
}

type Specks = List<(u8, u8)> where it.size <= 12

test "an airframe is in pieces just when some of its paint can't be reached from the rest" (
  specks: Specks,
) {
  var frame = Airframe {}
  for (row, column) in specks { frame.body.paint(at(row % 3, column % 3), :thin_foam) }

  cells = frame.cells()
  reached = cells.first().map(first => shapes.region(first, cell => frame.covers(cell)).size) else 0
  expect frame.is_in_pieces() == (reached < cells.size)
}

// This is the plank, with its nose cut back to row 6.
const stubby = [plank_wing, plank_tail, Patch { ..plank_body, from: at(6, 0) }]

type Dabs = List<Cell> where it.size <= 40
type Light = items.Grams where it <= 20.0

test "whatever is dabbed round a model, its nose and all that's put on it are joined to its wing" (
  dabs: Dabs,
  row: grid.Row,
  grams: Light,
) {
  painted = sketch(stubby + dabs.map(dab => Patch { part: :body, from: dab, to: dab }))
  var design = Design { ..painted, items: [item(:battery, grams, row)] }
  joined = shapes.region(plank_wing.from, cell => painted.airframe.covers(cell))

  estimate = Estimate(design.airframe)
  expect Survey(design, estimate).nose / 1000 == joined.map(cell => cell.row).min()
  weights = ballast.suggest(design, estimate) else panic("some weight on the body would do")
  expect weights.all(weight => joined.has(weight.cell))
  if battery.suggest(design, estimate) is some(move) { expect joined.has(move.to) }

  design.add_item(:servo)
  expect joined.has(design.items[1].cell)
}

test "a stray cell of wing isn't the nose, and carries no ballast" {
  design = sketch(stubby + [Patch { part: :wing, from: at(0, 0), to: at(0, 0) }])
  estimate = Estimate(design.airframe)
  figures = Survey(design, estimate)
  expect survey.grams(figures.load.micrograms).to_fixed(1) == "7.3"
  expect figures.load.center().map(center => figures.from_nose(center)) == 130
  expect ballast.suggest(design, estimate)?.map(weight => weight.cell) == some([at(6, 0)])
}

type Spots = List<(Part, Cell)> where it.size <= 40

test "the main piece keeps all of each part that's joined to it, and none that isn't" (
  spots: Spots,
) {
  frame =
    sketch(stubby + spots.map(((part, cell)) => Patch { part, from: cell, to: cell })).airframe
  joined = Set.of(shapes.region(plank_wing.from, cell => frame.covers(cell)))
  piece = frame.main_piece()
  for part in Part.all {
    expect piece.layer(part).cells() == frame.layer(part).cells().filter(cell => joined.has(cell))
  }
}

// A block of paint in one of nine plots, which are too far apart for the blocks to touch. Those in
// the innermost plots lie across the center line.
data Block { part: Part, length: Int, width: Int, setback: Int }
  where 1 <= length <= 4 and 1 <= width <= 4 and 0 <= setback <= 1

type Plots = List<Block?> where it.size == 9

test "the model is the piece with most cells of its own, and the furthest forward of equals" (
  plots: Plots,
) {
  var pieces = List<(Patch, Int)>()
  for i, plot in plots {
    block = plot else continue
    from = at(i / 3 * 6 + block.setback, i % 3 * 6)
    to = at(from.row + block.length - 1, from.column + block.width - 1)
    across = if from.column == 0 { 2 * block.width - 1 } else { block.width }
    pieces.push((Patch { part: block.part, from, to }, block.length * across))
  }

  frame = sketch(pieces.map(piece => piece.0)).airframe
  (largest, _) =
    pieces.min_by(((patch, size)) => (-size, patch.from.row, patch.from.column)) else return
  expect frame.main_piece() == sketch([largest]).airframe
  expect frame.nose() == largest.from.row * 1000
}

test "of two equal pieces, the one that's further forward is the model, on the center line or off it" {
  (middle_row, side_row) = each((3, 4), (4, 3))
  middle = Patch { part: :body, from: at(middle_row, 0), to: at(middle_row, 4) }
  side = Patch { part: :wing, from: at(side_row, 10), to: at(side_row + 2, 12) }
  expect sketch([middle, side]).airframe.main_piece()
    == sketch([if middle_row < side_row { middle } else { side }]).airframe
}
