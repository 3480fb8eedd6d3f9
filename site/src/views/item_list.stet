// The heavy items, to add, weigh and remove.
import fields
import icons { Icon }
import extra/data_table
import widgets/toasts
import ../rules/items { Grams, Kind }
import ../workshop
import ./readers { read_item_grams }
import ./tokens { KindIcon }
import ./wording { item_name, place_text }

data ItemRow { index: Int, kind: Kind, name: Text, place: Text, grams: Grams }
pub ItemRow is fields.Fields

live rows = List.filled_by(workshop.glider.items.size, index => row_for(index))

fn row_for(index: Int) -> ItemRow {
  item = workshop.glider.items[index]
  ItemRow {
    index,
    kind: item.kind,
    name: item_name(workshop.glider.items, index),
    place: place_text(workshop.figures, item.cell),
    grams: item.grams,
  }
}

fn reweigh(row: ItemRow, typed: Str) {
  grams = read_item_grams(typed) catch refused {
    return toasts.show("{row.name}: {refused.reason}", kind: :error)
  }

  workshop.change_sparing_gesture(it => it.items[row.index].grams = grams)
}

fn remove(index: Int, click: PointerEvent) {
  // The next row slides under the pointer, where a double click would remove it too.
  if click.click_count > 1 { return }
  workshop.change_ending_gesture(it => { _ = it.items.remove(index) })
}

pub view ItemList() {
  live columns = [
    data_table.column("name", "Item", sortable: false),
    data_table.column("place", "Where", sortable: false, cell_class: "wrap"),
    data_table.column("grams", "Grams", sortable: false),
    data_table.actions_column("Remove"),
  ]
  live listing = data_table.table(@rows, row => "{row.index}", @columns, query: data_table.Query {
    page_size: 50,
  })

  <section class="items" tabindex="-1">
    <h2 class="caption">"Heavy items"</h2>
    <AddButtons/>
    <data_table.Table
      table={@listing}
      label="Items"
      cards={false}
      empty="Add an item, and then drag it into place on the mat."
    >
      view cell(row, field) { <ItemCell row={row} field={field}/> }
    </data_table.Table>
  </section>
}

view AddButtons() {
  <div class="add">
    for kind in Kind.all {
      <button
        class="small"
        aria-label="Add {kind.name}"
        disabled={not workshop.glider.has_room()}
        on.click={workshop.change_ending_gesture(it => it.add_item(kind))}
      >
        <Icon name={icons.plus}/>
        {kind.label}
      </button>
    }
  </div>
}

view ItemCell(row: ItemRow, field: Str) {
  match field {
    "name" => <span class="name"><KindIcon kind={row.kind}/>{row.name}</span>
    "place" => "{row.place}"
    "grams" => <input
      id="grams-{row.index}"
      inputmode="decimal"
      aria-label="Grams of {row.name}"
      value="{row.grams}"
      on.change={reweigh(row, value)}
    />
    else => <button
      class="ghost icon small"
      aria-label="Remove {row.name}"
      on.click={remove(row.index, event)}
    >
      <Icon name={icons.x}/>
    </button>
  }
}
