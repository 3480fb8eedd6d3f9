// Compares where a glider balances with where it ought to. The comparisons multiply out the
// division by weight, so that they're exact.
import ./airframe { Airframe }
import ./design { Design, Margin }
import ./gaps { is_met_alike, is_painted_through, met_alike }
import ./grid { Cell, stations_per_cell }
import ./lift
import ./planform { Planform, same_faces }
import ./strips
import ./weight { Load, weigh }

// No strip is shorter than a cell.
pub type Chord = Int where it >= stations_per_cell

// The stations from `front` to `back` are the chosen range, which is ahead of the neutral point.
pub type Target {
  pub readonly front: Int,
  pub readonly back: Int,
  pub readonly neutral: Int,
  pub readonly chord: Chord,
}
  claim @front <= @back < @neutral

pub fn Target.new(neutral: Int, chord: Chord, margin: Margin) -> Target {
  claim result.neutral == neutral and result.chord == chord

  // The range is rounded inward, by less than a station at each end.
  claim 0 <= 100 * (neutral - result.back) - margin.low * chord < 100
  claim 0 <= margin.high * chord - 100 * (neutral - result.front) < 100

  front = neutral - margin.high * chord / 100
  back = neutral - (margin.low * chord).ceil_div(100)
  Target { front, back, neutral, chord }
}

pub fn target_for(airframe: Airframe, margin: Margin) -> Target? {
  // One cell of wing is enough for an estimate, whatever the shape.
  claim never panics
  claim (result is not none) == any cell: Cell { airframe.wing.has(cell) }

  // The range is every station whose margin is within the chosen one.
  claim if result is some(target) {
    every station: Int {
      (target.front <= station <= target.back)
        == (margin.low * target.chord
          <= 100 * (target.neutral - station)
          <= margin.high * target.chord)
    }
  }

  target_at(lift.neutral_point(airframe).station, airframe, margin)
}

pub fn target_at(neutral: Int, airframe: Airframe, margin: Margin) -> Target? {
  wing = try strips.wing_size(strips.wing_strips(airframe))
  Target(neutral, wing.mean_chord, margin)
}

// Painting through a gap that body fills never moves the neutral point, the mean chord or the aim.
pub proof fn painting_through_moves_nothing(before: Airframe, after: Airframe, margin: Margin) {
  require is_painted_through(before, after)
  claim target_for(after, margin) == target_for(before, margin)

  prove every cell: Cell { is_met_alike(before, after, cell) } by { met_alike(before, after, cell) }
  proof same_faces(Planform(before), Planform(after))
}

pub fn Target.middle(self) -> Int { @front + (@back - @front) / 2 }

// How far `station` is ahead of the neutral point, in percent of the wing's mean chord.
pub fn Target.margin_at(self, station: F64) -> F64 {
  100.0 * (F64(@neutral) - station) / F64(@chord)
}

pub fn Target.holds(self, load: Load) -> Bool {
  load.micrograms > 0 and @front * load.micrograms <= load.moment <= @back * load.micrograms
}

// A glider is `pending` while a stroke is changing it.
pub type Verdict = pending | no_wing | unstable | tail_heavy | balanced | nose_heavy

pub fn Target.judge(self, load: Load) -> Verdict {
  claim (result == :unstable) == (load.moment >= @neutral * load.micrograms)
  claim (result == :balanced)
    == (load.micrograms > 0 and @front * load.micrograms <= load.moment <= @back * load.micrograms)
  claim (result == :tail_heavy)
    == (@back * load.micrograms < load.moment < @neutral * load.micrograms)
  claim result != :no_wing and result != :pending

  if load.moment >= @neutral * load.micrograms { return :unstable }
  if @holds(load) { return :balanced }
  if load.moment > @back * load.micrograms { :tail_heavy } else { :nose_heavy }
}

pub fn verdict(design: Design) -> Verdict {
  // A glider that balances at or behind its neutral point is flagged, whatever range was chosen.
  claim match target_for(design.airframe, design.margin) {
    some(target) =>
      (result == :unstable) == (weigh(design).moment >= target.neutral * weigh(design).micrograms)
    none => result == :no_wing
  }

  // Only a glider with no wing at all goes unjudged.
  claim (result == :no_wing) == every cell: Cell { not design.airframe.wing.has(cell) }

  // Nobody is told to fly a glider that's less or more stable than they chose.
  claim if result == :balanced {
    target_for(design.airframe, design.margin) is some(target)
      and has_margin(weigh(design), target, design.margin)
  }

  // And any glider that balances in the range is called balanced.
  claim if target_for(design.airframe, design.margin) is some(target) {
    load = weigh(design)
    if load.micrograms > 0
        and target.front * load.micrograms <= load.moment <= target.back * load.micrograms {
      result == :balanced
    }
  }

  found = target_for(design.airframe, design.margin) else return :no_wing
  whole = weigh(design)
  proof range_has_margin(whole, found, design.margin)
  found.judge(whole)
}

// Whether the load balances from `low` to `high` percent of the chord ahead of the neutral point.
// This doesn't look at the target's own range.
pub spec fn has_margin(load: Load, target: Target, margin: Margin) -> Bool {
  ahead = target.neutral * load.micrograms - load.moment
  chord = target.chord * load.micrograms
  load.micrograms > 0 and margin.low * chord <= 100 * ahead <= margin.high * chord
}

proof fn range_has_margin(load: Load, target: Target, margin: Margin) {
  require margin.low * target.chord <= 100 * (target.neutral - target.back)
  require 100 * (target.neutral - target.front) <= margin.high * target.chord
  claim if load.micrograms > 0
      and target.front * load.micrograms <= load.moment <= target.back * load.micrograms {
    has_margin(load, target, margin)
  }
}
