// Entering what the built glider weighs and where it balances.
import page { Window }
import ../rules/design { Design }
import ../rules/weigh_in { Refusal, with_weigh_in }
import ../workshop
import ./readers { read_built_grams, read_from_nose }

table reason_for(refusal: Refusal) -> Str {
  :unpainted      => "Nothing is painted. Paint the glider before you weigh it in."
  :weightless     => "Without its items, the airframe would weigh nothing or less. Enter more than they weigh together."
  :ahead_of_paint => "Without its items, the airframe would balance ahead of all the paint. It has to balance between its front and its back."
  :behind_paint   => "Without its items, the airframe would balance behind all the paint. It has to balance between its front and its back."
}

fn forget() {
  workshop.change_ending_gesture(it => it.weigh_in = none)
  Window.focus("weigh-in")
}

pub view WeighInForm() {
  var grams = ""
  var from_nose = ""

  // A reason shows only for the glider that it was given for.
  var refused: (Design, Text)? = none

  fn refuse(reason: Str) { @refused = (workshop.glider, reason) }

  fn submit() {
    total = read_built_grams(@grams) catch entry { return refuse(entry.reason) }
    balance = read_from_nose(@from_nose) catch entry { return refuse(entry.reason) }
    weighed = with_weigh_in(workshop.glider, total, balance) catch refusal {
      return refuse(reason_for(refusal))
    }

    workshop.change_ending_gesture(it => it = weighed)
    @grams = ""
    @from_nose = ""
    @refused = none
  }

  <form class="weigh-in" aria-label="Weigh-in" on.submit={submit()}>
    <h2 class="caption">"The glider that you built"</h2>
    <p class="muted">"Weigh it with just the items that are listed, ballast included."</p>
    <label>"Weight, g" <input inputmode="decimal" autocomplete="off" value={edit @grams}/></label>
    <label>
      "Balance, mm from the nose"
      <input inputmode="numeric" autocomplete="off" value={edit @from_nose}/>
    </label>
    if @refused is some((glider, reason)) and glider == workshop.glider {
      <p class="alert danger" role="alert">{reason}</p>
    }
    <div class="row">
      <button id="weigh-in">"Weigh in"</button>
      if workshop.glider.weigh_in is not none {
        <button type="button" class="ghost" on.click={forget()}>"Forget the weigh-in"</button>
      }
    </div>
  </form>
}
