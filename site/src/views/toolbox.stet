// The choice of part, sheet and tool.
import icons { Icon }
import ../rules/airframe { Part }
import ../rules/materials { Sheet }
import ../rules/stroke { Paint, Tool }
import ../workshop
import ./own_sheets { OwnSheetsButton }
import ./wording { density_text }

pub var paint = Paint { tool: :brush, part: :wing, sheet: :thin_foam, reach: 1 }

// While this is on, a drag moves the view and paints nothing.
pub var is_panning = false

pub fn toggle_panning() { @is_panning = not @is_panning }

pub fn choose_tool(tool: Tool) {
  @paint.tool = tool
  @is_panning = false
}

// More of a part is most likely to be wanted in the sheet that it's mostly made of.
pub fn choose_part(part: Part) {
  @paint.part = part
  if workshop.glider.airframe.layer(part).by_sheet().first() is some((sheet, _)) {
    @paint.sheet = sheet
  }
}

fn remake_part() {
  (part, sheet) = (@paint.part, @paint.sheet)
  cells = workshop.glider.airframe.layer(part).cells()
  workshop.change_ending_gesture(it => it.airframe.layer(part).paint_all(cells, sheet))
}

pub view Toolbox() {
  <PartChoice/>
  <ToolChoice/>
  <SheetChoice/>
}

view PartChoice() {
  <section>
    <h2 class="caption">"Part"</h2>
    <div class="choices">
      for part in Part.all {
        <button class="plain" aria-pressed={@paint.part == part} on.click={choose_part(part)}>
          {part.label}
        </button>
      }
    </div>
  </section>
}

view ToolChoice() {
  <section>
    <h2 class="caption">"Tool"</h2>
    <div class="choices tools">
      for tool in Tool.all {
        <button
          class="plain"
          aria-pressed={@paint.tool == tool and not @is_panning}
          on.click={choose_tool(tool)}
        >
          match tool {
            :brush => <Icon name={icons.paintbrush}/>
            :line => <Icon name={icons.slash}/>
            :box => <Icon name={icons.square}/>
            :fill => <Icon name={icons.paint_bucket}/>
            :erase => <Icon name={icons.eraser}/>
          }
          {tool.label}
        </button>
      }
    </div>
    <label class="width">
      "Width"
      <input
        type="range"
        aria-label="Width"
        min="0"
        max="3"
        disabled={not @paint.has_width()}
        value={edit @paint.reach}
        on.pointerdown={workshop.finish_typing()}
      />
      <span>"{(2 * @paint.reach + 1) * workshop.figures.cell_mm} mm"</span>
    </label>
  </section>
}

view SheetChoice() {
  <section>
    <h2 class="caption">"Sheet"</h2>
    <div class="stock">
      for sheet in Sheet.all {
        <button
          class="plain"
          aria-label={sheet.label}
          aria-pressed={@paint.sheet == sheet}
          on.click={@paint.sheet = sheet}
        >
          <span class="swatch {sheet.name}"></span>
          {sheet.label}
          <small>{density_text(workshop.glider.stock, sheet)}</small>
        </button>
      }
    </div>
    <button class="small remake" on.click={remake_part()}>
      "Use for the whole {@paint.part.name}"
    </button>
    <OwnSheetsButton chosen={@paint.sheet}/>
  </section>
}
