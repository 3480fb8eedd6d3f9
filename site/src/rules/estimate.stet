// Finding the neutral point is the slow part of judging a glider. It depends on the airframe alone,
// so the page does it once and passes the answer round.
import ./airframe { Airframe }
import ./balance { Target }
import ./design { Design }
import ./lift
import ./vortices { Neutral }

// `with_nose` is where the neutral point would be if the nose lifted too.
pub type Estimate {
  airframe: Airframe,
  pub readonly neutral: Neutral,
  pub readonly with_nose: Neutral,
}
  claim lift.neutral_point(@airframe) returns _
  claim @neutral == lift.neutral_point(@airframe)

pub fn Estimate.new(airframe: Airframe) -> Estimate {
  neutral = lift.neutral_point(airframe)
  Estimate { airframe, neutral, with_nose: lift.neutral_with_nose(airframe, neutral.station) }
}

pub fn Estimate.is_for(self, design: Design) -> Bool { @airframe == design.airframe }

pub fn Estimate.target(self, design: Design) -> Target? {
  require @is_for(design)

  // It's never out of date.
  claim balance.target_for(design.airframe, design.margin) returns _
  claim result == balance.target_for(design.airframe, design.margin)

  balance.target_at(@neutral.station, design.airframe, design.margin)
}
