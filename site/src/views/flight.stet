// A cartoon of the flight that goes with each verdict. It isn't a simulation.
import ../rules/balance { Verdict }

table track(verdict: Verdict) -> Literal {
  :pending    => "M16 18H16"
  :no_wing    => "M16 22Q50 22 70 66"
  :unstable   => "M16 30C50 34 92 34 96 18C98 4 74 4 78 22C82 40 122 48 120 34C118 22 100 34 112 48S128 60 130 66"
  :tail_heavy => "M16 26C40 32 62 28 74 14C84 6 84 46 112 44S140 22 148 28S156 60 182 58S204 40 211 46S218 62 226 66"
  :balanced   => "M16 18C100 22 200 50 284 64"
  :nose_heavy => "M16 18C70 18 112 36 138 66"
}

pub view Flight(verdict: Verdict) {
  <svg viewBox="0 0 300 72" aria-hidden="true">
    <path class="ground" d="M0 70H300"/>
    <path id="flight-track" class="track" d={track(verdict)}/>
    <path
      class="glider"
      key={verdict.name}
      d="M13 0Q11 -3 5 -2.4Q0 -4.4 -4 -1.6L-10 -1L-13 -7H-15.5L-14.5 0.6L6 2Q11 2 13 0Z"
    />
  </svg>
}
