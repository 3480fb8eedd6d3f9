import ./sketches { at, item, plank_tail, sketch, trimmed_plank }
import ./weigh_in { with_weigh_in }

test "a new item goes on the model, even if that's far from the top of the board" {
  var design = sketch([plank_tail])
  design.add_item(:servo)
  expect design.items == [item(:servo, 3.7, 36)]
}

test "a press picks up the item in its cell, or else one next to it" {
  design = Design { items: [item(:servo, 3.7, 10), item(:fin, 0.8, 11)] }
  expect [at(10, 0), at(11, 0), at(9, -1), at(12, 1)].map(cell => design.item_near(cell))
    == [some(0), some(1), some(0), some(1)]
  expect design.item_near(at(10, 2)) is none
}

test "an edit that ended a weigh-in is told from forgetting it, and from opening another glider" {
  forgotten = trimmed_plank()
  weighed = with_weigh_in(forgotten, 13.0, 142)
  edited = Design { ..forgotten, airframe: Airframe { ..forgotten.airframe, cell_mm: 11 } }
  afters = [edited, forgotten, Design { ..edited, name: "Other" }, with_weigh_in(edited, 13.0, 142)]
  expect afters.map(after => edit_ended_weigh_in(weighed, after)) == [true, false, false, false]
  expect not edit_ended_weigh_in(forgotten, edited)
}
