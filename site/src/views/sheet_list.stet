import fields
import extra/data_table
import ../rules/airframe { Airframe }
import ../rules/cut_list { Cut, cuts }
import ../rules/stock { Stock }
import ../rules/survey
import ./wording { density_text }

data SheetRow { part: Text, sheet: Text, area: Text, grams: Text }
pub SheetRow is fields.Fields

fn row_for(cut: Cut, stock: Stock) -> SheetRow {
  own = if stock.is_own(cut.sheet) { ", {density_text(stock, cut.sheet)}" } else { "" }
  SheetRow {
    part: cut.part.label,
    sheet: cut.sheet.label + own,
    area: (F64(cut.square_mm) / 100.0).to_fixed(0),
    grams: survey.grams(cut.micrograms).to_fixed(1),
  }
}

pub view SheetList(frame: Airframe, stock: Stock) {
  live rows = cuts(frame, stock).map(cut => row_for(cut, stock))
  live columns = [
    data_table.column("part", "Part", sortable: false),
    data_table.column("sheet", "Sheet", sortable: false, cell_class: "wrap"),
    data_table.column("area", "cm²", sortable: false, numeric: true),
    data_table.column("grams", "Grams", sortable: false, numeric: true),
  ]
  live listing = data_table.table(@rows, row => row.part + row.sheet, @columns)

  <section class="cuts">
    <h2 class="caption">"Foam and balsa"</h2>
    <data_table.Table
      table={@listing}
      label="Sheets"
      cards={false}
      empty="Nothing is painted yet."
    />
  </section>
}
