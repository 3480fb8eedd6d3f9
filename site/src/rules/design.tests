import ./sketches { at, item, plank_tail, sketch }

test "a new item goes on the model, even if that's far from the top of the board" {
  var design = sketch([plank_tail])
  design.add_item(:servo)
  expect design.items == [item(:servo, 3.7, 36)]
}

test "a press picks up the item in its cell, or else one next to it" {
  design = Design { items: [item(:servo, 3.7, 10), item(:fin, 0.8, 11)] }
  expect [at(10, 0), at(11, 0), at(9, -1), at(12, 1)].map(cell => design.item_near(cell))
    == [some(0), some(1), some(0), some(1)]
  expect design.item_near(at(10, 2)) is none
}
