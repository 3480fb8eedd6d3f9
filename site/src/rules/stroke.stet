// What a stroke of each tool does to the airframe.
import ./airframe { Airframe, Part }
import ./grid { Cell }
import ./layer { Layer }
import ./materials { Sheet }
import ./shapes

pub table Tool | label: Str {
  brush        | "Brush"
  line         | "Line"
  box          | "Box"
  fill         | "Fill"
  erase        | "Erase"
}

// `reach` is how many cells the brush covers on each side of its middle.
pub data Paint { tool: Tool, part: Part, sheet: Sheet, reach: Int }

pub fn Paint.has_width(self) -> Bool { @tool is :brush | :line | :erase }

// `path` has each cell that the pointer has been reported in.
pub data Stroke { paint: Paint, path: List<Cell> } where not path.is_empty()

pub fn Stroke.apply(self, edit frame: Airframe) {
  edit painted = frame.layer(@paint.part)
  sheet = if @paint.tool == :erase { none } else { some(@paint.sheet) }
  painted.paint_all(@cells(painted), sheet)
}

fn Stroke.cells(self, painted: Layer) -> List<Cell> {
  (start, end) = (@path[0], @path[@path.size - 1])
  match @paint.tool {
    :brush | :erase => @widened(joined(@path))
    :line => @widened(shapes.line(start, end))
    :box => shapes.box(start, end)
    :fill => shapes.region(start, cell => painted.at(cell) == painted.at(start))
  }
}

fn Stroke.widened(self, middles: [Cell]) -> List<Cell> {
  middles.flat_map(cell => shapes.dab(cell, @paint.reach))
}

// A quick pointer skips cells, so this fills in the ones between.
fn joined(path: [Cell]) -> List<Cell> {
  var cells: List<Cell> = [path[0]]
  for i in 1..path.size { cells.extend(shapes.line(path[i - 1], path[i])[1..]) }

  cells
}
