// Setting what the glider's own sheets weigh.
import fields
import icons { Icon }
import extra/data_table
import widgets/dialog
import widgets/toasts
import ../rules/materials { Sheet }
import ../rules/stock { Density }
import ../workshop
import ./readers { read_density, read_offcut }

// The dialog covers the mat, so even a typed weight ends any gesture, as the dialog's buttons do.
fn set_density(sheet: Sheet, density: Density) {
  workshop.change_ending_gesture(it => it.stock.set(sheet, density))
}

fn enter_density(sheet: Sheet, typed: Str) {
  density = read_density(typed) catch refused {
    return toasts.show("{sheet.label}: {refused.reason}", kind: :error)
  }

  set_density(sheet, density)
}

pub view OwnSheetsButton(chosen: Sheet) {
  var is_open = false

  <button class="small opener" on.click={@is_open = true}>"Weigh my sheets"</button>
  if @is_open {
    <dialog.Dialog class="own-sheets" aria-label="My sheets" on.close={@is_open = false}>
      <header>
        <h2>"My sheets"</h2>
        <button on.click={@is_open = false}>"Close"</button>
      </header>
      <Densities/>
      <OffcutForm chosen={chosen}/>
    </dialog.Dialog>
  }
}

data DensityRow { sheet: Sheet, density: Text, is_own: Bool, typical: Int }
pub DensityRow is fields.Fields

view Densities() {
  live stock = workshop.glider.stock
  live rows = Sheet.all.map(sheet => DensityRow {
    sheet,
    density: "{@stock.density(sheet)}",
    is_own: @stock.is_own(sheet),
    typical: sheet.grams_per_m2,
  })

  live columns = [
    data_table.column("sheet", "Sheet", sortable: false, cell_class: "wrap"),
    data_table.column("density", "g/m²", sortable: false),
    data_table.column("typical", "Typical", sortable: false),
  ]
  live listing = data_table.table(@rows, row => row.sheet.name, @columns)

  <data_table.Table table={@listing} label="Sheet weights" cards={false}>
    view cell(row, field) { <DensityCell row={row} field={field}/> }
  </data_table.Table>
}

view DensityCell(row: DensityRow, field: Str) {
  sheet = row.sheet

  match field {
    "sheet" => "{sheet.label}"
    "density" => <span class="density">
      <input
        id="density-{sheet.name}"
        inputmode="numeric"
        aria-label="g/m² of {sheet.label}"
        value={row.density}
        on.change={enter_density(sheet, value)}
      />
      if row.is_own { <span class="badge primary">"mine"</span> }
    </span>
    else => <button
      class="small"
      aria-label="Put {sheet.label} back to {row.typical}"
      on.click={set_density(sheet, row.typical)}
    >
      <Icon name={icons.rotate_ccw}/>"{row.typical}"
    </button>
  }
}

view OffcutForm(chosen: Sheet) {
  var sheet = chosen
  var length = ""
  var width = ""
  var grams = ""
  var refusal: Text? = none

  fn submit() {
    density = read_offcut(@length, @width, @grams) catch refused {
      @refusal = refused.reason
      return
    }

    @refusal = none
    set_density(@sheet, density)
    toasts.show("{@sheet.label} is now {density} g/m².")
  }

  <form class="offcut" aria-label="Offcut" on.submit={submit()}>
    <h3>"Or weigh an offcut"</h3>
    <label class="of">
      "Offcut of"
      <select value={edit @sheet}>
        for choice in Sheet.all { <option value={choice.name}>{choice.label}</option> }
      </select>
    </label>
    <label>"Length, mm" <input inputmode="numeric" value={edit @length}/></label>
    <label>"Width, mm" <input inputmode="numeric" value={edit @width}/></label>
    <label>"Grams" <input inputmode="decimal" value={edit @grams}/></label>
    if @refusal is some(reason) { <p class="alert danger" role="alert">{reason}</p> }
    <button class="primary">"Set its weight"</button>
  </form>
}
