import json { Json }
import ./airframe { Airframe }
import ./coins { Coin }
import ./grid { Cell }
import ./items { Item, Kind }
import ./stock { Stock }
import ./weigh_in { Bare, WeighIn }

// This keeps the largest moment well below 2^53, past which a browser has no exact integers.
pub const most_items = 40

pub const least_margin = 2
pub const most_margin = 30

pub type Percent = Int where least_margin <= it <= most_margin

// How far ahead of the neutral point the glider should balance, in percent of the wing's mean
// chord.
pub data Margin is Json { low: Percent, high: Percent } where low < high

pub data Design {
  name: Text = "",
  airframe: Airframe = Airframe {},
  items: List<Item> = [],
  margin: Margin = Margin { low: 8, high: 15 },
  stock: Stock = Stock(),
  weigh_in: WeighIn? = none,
  coin: Coin? = none,
}

// The bare airframe as it was weighed, unless its paint, layers or cell size are now different.
pub fn Design.weighed(self) -> Bare? {
  taken = try @weigh_in
  if taken.airframe == @airframe { taken.bare } else { none }
}

// Drops a weigh-in of another airframe for good, and returns whether there was one.
pub fn Design.end_stale_weigh_in(edit self) -> Bool {
  claim result == (old @weigh_in is some(taken) and taken.airframe != @airframe)
  claim identical(self, Design { ..old self, weigh_in: if result { none } else { old @weigh_in } })

  is_stale = @weigh_in is not none and @weighed() is none
  if is_stale { @weigh_in = none }
  is_stale
}

// Whether the two differ just by an edit of the airframe, and by the weigh-in that it ended.
pub fn edit_ended_weigh_in(before: Design, after: Design) -> Bool {
  taken = before.weigh_in else return false
  taken.airframe != after.airframe
    and after == Design { ..before, airframe: after.airframe, weigh_in: none }
}

// The position of the item that a press on `cell` would pick up.
pub fn Design.item_near(self, cell: Cell) -> Size? {
  exact = @items.find_last_where(item => item.cell == cell)
  if exact is not none {
    exact
  } else {
    @items.find_last_where(item => item.cell.steps_to(cell) <= 1)
  }
}

pub fn Design.has_room(self) -> Bool { @items.size < most_items }

// Puts a new item on the model and clear of the others if it can, near the center line and the
// nose.
pub fn Design.add_item(edit self, kind: Kind) {
  claim if old @items.size >= most_items {
    identical(self, old self)
  } else {
    @items.size == old @items.size + 1
  }

  claim @items[..old @items.size] == old @items

  if not @has_room() { return }

  (spots, model) = (grid.all_cells(), @airframe.main_piece())
  best = spots.min_by(spot => {
    is_crowded = @items.any(item => item.cell.steps_to(spot) <= 3)
    (not model.covers(spot), is_crowded, spot.column.abs())
  })

  @items.push(Item { kind, grams: kind.usual_grams, cell: best else panic("the board has cells") })
}
