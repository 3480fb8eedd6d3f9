// Setting what the glider's own sheets weigh.
import fields
import extra/data_table
import widgets/dialog
import widgets/toasts
import ../rules/entries { read_whole }
import ../rules/materials { Sheet }
import ../rules/stock { Density }
import ../workshop

fn set_density(sheet: Sheet, density: Density) {
  workshop.change(it => it.stock.set(sheet, density))
}

fn read_density(typed: Str) -> Density? { Density.of(try read_whole(typed)) }

fn enter_density(sheet: Sheet, typed: Str) {
  match read_density(typed) {
    some(density) => set_density(sheet, density)
    none => toasts.show("{sheet.label}: Enter a whole number from 20 to 2000 g/m².", kind: :error)
  }
}

pub view OwnSheetsButton() {
  var is_open = false

  <button class="small opener" on.click={@is_open = true}>"Weigh my sheets"</button>
  if @is_open {
    <dialog.Dialog class="own-sheets" aria-label="My sheets" on.close={@is_open = false}>
      <header>
        <h2>"My sheets"</h2>
        <button on.click={@is_open = false}>"Close"</button>
      </header>
      <Densities/>
    </dialog.Dialog>
  }
}

data DensityRow { sheet: Sheet, density: Int, is_own: Bool }
pub DensityRow is fields.Fields

view Densities() {
  live stock = workshop.glider.stock
  live rows = Sheet.all.map(sheet => DensityRow {
    sheet,
    density: @stock.density(sheet),
    is_own: @stock.is_own(sheet),
  })

  live columns = [
    data_table.column("sheet", "Sheet", sortable: false, cell_class: "wrap"),
    data_table.column("density", "g/m²", sortable: false),
    data_table.actions_column("Back to typical"),
  ]
  live listing = data_table.table(@rows, row => row.sheet.name, @columns)

  <data_table.Table table={@listing} label="Sheet weights" cards={false}>
    view cell(row, field) { <DensityCell row={row} field={field}/> }
  </data_table.Table>
}

view DensityCell(row: DensityRow, field: Str) {
  sheet = row.sheet

  match field {
    "sheet" => "{sheet.label}"
    "density" => <span class="density">
      <input
        id="density-{sheet.name}"
        inputmode="numeric"
        aria-label="g/m² of {sheet.label}"
        value="{row.density}"
        on.change={enter_density(sheet, value)}
      />
      if row.is_own { <span class="badge primary">"mine"</span> }
    </span>
    else => <button
      class="small"
      aria-label="Typical {sheet.label}"
      on.click={set_density(sheet, Int(sheet.grams_per_m2))}
    >
      "Typical"
    </button>
  }
}
