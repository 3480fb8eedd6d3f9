// A glider as it's kept in the browser and in a file. Anything that reads as one is a valid design.
import json { Json }
import ./airframe { Airframe, CellSize }
import ./coins { Coin }
import ./design { Design, Margin, most_items }
import ./grid { Cell, last_column, row_count }
import ./items { Item }
import ./layer { HalfRow, Layer, Plies }
import ./materials { Sheet }
import ./stock { Density, Stock }
import ./weigh_in { Bare, WeighIn }

const unpainted = u8('.')

// A row of the right half, with a sheet's letter or a dot for each cell from the center line out.
pub type Letters = Text
  where it.size <= last_column + 1 and it.bytes.all(c => c == unpainted or sheet_for(c) is not none)

pub data SavedLayer is Json { plies: Plies, rows: List<Letters> } where rows.size <= row_count

// Suggested ballast can add a pair of weights to a list that's otherwise full.
pub type SavedItems = List<Item>
  where it.count(item => item.kind != :ballast) <= most_items and it.size <= most_items + 2

pub data OwnSheet is Json { sheet: Sheet, grams_per_m2: Density }

// A sheet that isn't listed has its typical weight.
pub type OwnSheets = List<OwnSheet> where Set.of(it.map(own => own.sheet)).size == it.size

pub data SavedGlider is Json {
  name: Text,
  cell_mm: CellSize,
  margin: Margin,
  items: SavedItems,
  wing: SavedLayer,
  tail: SavedLayer,
  body: SavedLayer,
  sheets: OwnSheets = [],
  weighed: Bare? = none,
  coin: Coin? = none,
} where weighed?.refusal(wing.painted_rows() + tail.painted_rows() + body.painted_rows()) is none

pub fn SavedGlider.new(design: Design) -> SavedGlider {
  SavedGlider {
    name: design.name,
    cell_mm: design.airframe.cell_mm,
    margin: design.margin,
    items: design.items,
    wing: save_layer(design.airframe.wing),
    tail: save_layer(design.airframe.tail),
    body: save_layer(design.airframe.body),
    sheets: own_sheets(design.stock),
    weighed: design.weighed(),
    coin: design.coin,
  }
}

pub fn SavedGlider.restore(self) -> Design {
  frame = Airframe {
    cell_mm: @cell_mm,
    wing: @wing.restore(),
    tail: @tail.restore(),
    body: @body.restore(),
  }

  var stock = Stock()
  for own in @sheets { stock.set(own.sheet, own.grams_per_m2) }

  taken = @weighed.map(it => WeighIn { airframe: frame, bare: it })
  Design {
    name: @name,
    airframe: frame,
    items: @items,
    margin: @margin,
    stock,
    weigh_in: taken,
    coin: @coin,
  }
}

fn own_sheets(stock: Stock) -> OwnSheets {
  Sheet.all
    .filter(sheet => stock.is_own(sheet))
    .map(sheet => OwnSheet { sheet, grams_per_m2: stock.density(sheet) })
}

fn save_layer(painted: Layer) -> SavedLayer {
  SavedLayer { plies: painted.plies, rows: painted.rows.map(letters) }
}

fn letters(half: HalfRow) -> Letters {
  var text = ""
  last = half.find_last_where(sheet => sheet is not none) else return text
  for sheet in half[..last + 1] { text.push(sheet?.letter else unpainted) }

  text
}

fn SavedLayer.painted_rows(self) -> List<Int> {
  List.filled_by(@rows.size, row => row).filter(row => @rows[row].bytes.any(c => c != unpainted))
}

fn SavedLayer.restore(self) -> Layer {
  var painted = Layer()
  painted.plies = @plies
  for row, text in @rows {
    for column, letter in text.bytes { painted.paint(Cell { row, column }, sheet_for(letter)) }
  }

  painted
}

fn sheet_for(letter: u8) -> Sheet? { Sheet.all.first_where(sheet => sheet.letter == letter) }
