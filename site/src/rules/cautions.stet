// Things about a design that the verdict doesn't cover, or that make its estimate less sure.
import ./design { Design }
import ./estimate { Estimate }
import ./lift
import ./strips
import ./weight { weigh, weigh_airframe }

// A serious caution has a `warning`, which is printed on every sheet.
pub table Caution  | warning: Str?              | text: Str {
  adrift           | "an item is off the model" | "An item is off the model. It's still weighed where it lies."
  lopsided         | none                       | "One side is heavier than the other, so the glider will turn."
  in_pieces        | none                       | "Some painted cells don't touch the rest. They're weighed, but nothing is suggested on them, and the nose is that of the largest piece."
  wing_behind_wing | none                       | "One piece of wing lies behind another. If it's the tail, erase it and paint it as Tail, or it will count in the wing's area and chord."
  wide_body        | "the body may lift"        | "The body is large enough to lift, which the estimate leaves out. The glider may be unstable even in your range."
  rough            | "the estimate is rough"    | "The estimate is rough, since this outline is too intricate for it. The glider may be unstable even in your range."
  odd_weigh_in     | none                       | "Check what you entered for the weigh-in. Without its items, the airframe is under half or over twice its weight on paper."
}

claim every caution: Caution {
  (caution.warning is not none) == (caution is :adrift | :wide_body | :rough)
}

pub fn cautions_for(design: Design, estimate: Estimate) -> List<Caution> {
  require estimate.is_for(design)

  // A neutral point that hasn't settled is never passed off as a good one.
  claim if lift.neutral_point(design.airframe).is_rough { result.has(:rough) }

  Caution.all.filter(caution => caution.applies_to(design, estimate))
}

fn Caution.applies_to(self, design: Design, estimate: Estimate) -> Bool {
  frame = design.airframe
  match self {
    :adrift => design.items.any(item => not frame.covers(item.cell))
    :lopsided => is_lopsided(design)
    :in_pieces => frame.is_in_pieces()
    :wing_behind_wing => {
      columns = strips.wing_strips(frame).map(strip => strip.column)
      Set.of(columns).size < columns.size
    }
    :wide_body => 0 < frame.wing.cells().size < 3 * frame.body.cells().size
      or is_upset_by_nose(design, estimate)
    :rough => estimate.neutral.is_rough or estimate.with_nose.is_rough
    :odd_weigh_in => {
      built = design.weighed()?.micrograms() else return false
      paper = weigh_airframe(frame, design.stock).micrograms
      2 * built < paper or built > 2 * paper
    }
  }
}

// Whether the nose's lift would bring the neutral point as far forward as the range.
fn is_upset_by_nose(design: Design, estimate: Estimate) -> Bool {
  target = estimate.target(design) else return false
  estimate.with_nose.station <= target.back
}

pub fn becomes_lopsided(before: Design, after: Design) -> Bool {
  not is_lopsided(before) and is_lopsided(after)
}

// Whether the balance is over a millimeter from the center line.
fn is_lopsided(design: Design) -> Bool {
  moment = design.items.sum(item => item.micrograms() * item.cell.column * design.airframe.cell_mm)
  moment.abs() > weigh(design).micrograms
}
