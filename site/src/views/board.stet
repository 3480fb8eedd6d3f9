// The mat as something to paint on.
import icons { Icon }
import extra/zoomable { Zoomable }
import ../rules/grid { Cell }
import ../rules/outline { svg_path, trace_edges }
import ../rules/shapes
import ../rules/stroke { Paint, Stroke }
import ../workshop
import ./marks { Marks }
import ./mat { Mat }
import ./plan { Plan }
import ./tokens { Ghosts, Tokens }
import ./toolbox
import ./wording { headline, tone }

// The part of the mat that shows, in cells.
const left = -50.0
const top = -4.0
const width = 100.0
const height = 68.0

const middle = Cell { row: grid.row_count / 2, column: 0 }

var cursor: Cell? = none
live is_over_item = @cursor is some(cell) and workshop.glider.item_near(cell) is not none

// The pointer that's making the gesture. A second finger is ignored.
var holder: Int? = none

// The row and column under the pointer, which may be off the grid.
fn place_of(event: PointerEvent) -> (Int, Int) {
  x = left + event.x / event.width * width
  y = top + event.y / event.height * height
  (y.floor().to_int() else -1, (x + 0.5).floor().to_int() else 0)
}

fn press(event: PointerEvent) {
  workshop.finish_typing()
  if toolbox.is_panning { return }

  // The frame round the mat would take this press as the start of a pan.
  event.stop_propagation()
  if event.button != 0 or (workshop.is_mid_gesture and @holder is not none) { return }
  (row, column) = place_of(event)
  cell = grid.cell_at(row, column) else return
  @holder = event.id
  begin_at(cell)
}

fn begin_at(cell: Cell) {
  @cursor = cell
  workshop.begin_gesture(match workshop.glider.item_near(cell) {
    some(index) => :carry(index, workshop.glider.items[index].cell)
    none => :paint(Stroke { paint: toolbox.paint, path: [cell] })
  })
}

fn move(event: PointerEvent) {
  (row, column) = place_of(event)
  if @holder == event.id {
    move_cursor(grid.nearest_cell(row, column))
  } else if not workshop.is_mid_gesture {
    @cursor = grid.cell_at(row, column)
  }
}

fn move_cursor(cell: Cell) {
  if @cursor == cell { return }
  @cursor = cell
  workshop.continue_gesture(cell)
}

fn release(event: PointerEvent, keeps: Bool) {
  if @holder != event.id { return }
  @holder = none
  if keeps { workshop.finish_gesture() } else { workshop.cancel_gesture() }
}

fn press_key(event: KeyEvent) {
  // The cursor is hidden then, so the keys would paint blind.
  if toolbox.is_panning { return }

  cell = @cursor else middle
  match event.key {
    "ArrowUp" => move_cursor(grid.nearest_cell(cell.row - 1, cell.column))
    "ArrowDown" => move_cursor(grid.nearest_cell(cell.row + 1, cell.column))
    "ArrowLeft" => move_cursor(grid.nearest_cell(cell.row, cell.column - 1))
    "ArrowRight" => move_cursor(grid.nearest_cell(cell.row, cell.column + 1))
    " " if event.repeat => {}
    " " => if workshop.is_mid_gesture { workshop.finish_gesture() } else { begin_at(cell) }
    else => return
  }

  event.prevent_default()
  event.stop_propagation()
}

fn hint(paint: Paint) -> Text {
  part = paint.part.name
  match paint.tool {
    :brush => "Paint the {part} on either half, and the other follows. Drag an item to move it."
    :line => "Drag from end to end for a straight edge of the {part}."
    :box => "Drag from corner to corner for a panel of the {part}."
    :fill => "Press inside an outline of the {part} to fill it."
    :erase => "Drag to erase the {part}. The other parts stay as they are."
  }
}

pub view Board() {
  figures = workshop.figures

  <div class="frame">
    <Zoomable label="View of the mat" most={4.0}><Canvas/></Zoomable>
    <strong class="flag tone-{tone(figures)}">{headline(figures.verdict)}</strong>
  </div>
  <div class="hint">
    <p>
      if toolbox.is_panning {
        "Zoom in, and then drag to look around."
      } else {
        "{hint(toolbox.paint)}"
      }
    </p>
    <button class="small" aria-pressed={toolbox.is_panning} on.click={toolbox.toggle_panning()}>
      <Icon name={icons.hand}/>
      "Pan"
    </button>
  </div>
}

view Canvas() {
  <svg
    id="board"
    class="painting-{toolbox.paint.part.name}"
    class.grabs={@is_over_item or toolbox.is_panning}
    viewBox="{left} {top} {width} {height}"
    role="application"
    tabindex="0"
    aria-label="Cutting mat"
    on.pointerdown={press(event)}
    on.pointermove={move(event)}
    on.pointerup={release(event, keeps: true)}
    on.pointercancel={release(event, keeps: false)}
    on.keydown={press_key(event)}
    on.blur={if @holder is none { workshop.cancel_gesture() }}
    on.dblclick={if not toolbox.is_panning { event.stop_propagation() }}
    on.pointerleave={if not workshop.is_mid_gesture { @cursor = none }}
  >
    <Mat cell_mm={workshop.glider.airframe.cell_mm}/>
    <Plan frame={workshop.glider.airframe}/>
    <Ghosts/>
    <Tokens placed={workshop.glider.items}/>
    <Marks figures={workshop.figures}/>
    if @cursor is some(cell) and not toolbox.is_panning { <Cursor cell={cell}/> }
  </svg>
}

// Outlines the item that a press would pick up, or else the cells that it would paint.
view Cursor(cell: Cell) {
  match workshop.glider.item_near(cell) {
    some(index) => <path
      class="cursor"
      d={svg_path(trace_edges(shapes.dab(workshop.glider.items[index].cell, 2)))}
    />
    none => <BrushOutline cell={cell}/>
  }
}

view BrushOutline(cell: Cell) {
  reach = if toolbox.paint.has_width() { toolbox.paint.reach } else { 0 }
  covered = shapes.dab(cell, reach) + shapes.dab(cell.mirrored(), reach)

  <path class="brush" d={svg_path(trace_edges(covered))}/>
}
