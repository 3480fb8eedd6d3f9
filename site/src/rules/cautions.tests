import ./samples { Sample }
import ./sketches { Patch, at, item, plank, plank_body, plank_tail, plank_wing, sketch }

expect cautions_for(Design {}) == []
expect Sample.all.all(sample => cautions_for(sample.build()) == [])
expect cautions_for(Design { ..plank(), items: [item(:servo, 3.7, 50)] }) == [:adrift]
expect cautions_for(Design { ..plank(), items: [item(:servo, 3.7, 15, column: -2)] }) == [:lopsided]
expect cautions_for(sketch([plank_wing, plank_tail])) == [:in_pieces]

expect cautions_for(sketch([plank_wing, plank_body, Patch { ..plank_tail, part: :wing }]))
  == [:wing_behind_wing]

expect cautions_for(sketch([plank_wing, Patch { ..plank_body, to: at(39, 2) }])) == [:wide_body]
