// The ways to bring the balance into range, each with a button that carries it out.
import ../rules/ballast
import ../rules/ballast_swap { with_ballast }
import ../rules/battery { Move }
import ../rules/design { Design }
import ../rules/items { Item, heaviest_item }
import ../rules/weight { weigh }
import ../workshop
import ./ballast_wording { amount_text, button_label, detail_text, lean_warning }
import ./wording { item_name, place_text, weights_text }

live needs_help = workshop.figures.verdict is :unstable | :tail_heavy | :nose_heavy

pub live new_ballast = if @needs_help {
  ballast.suggest(workshop.glider, workshop.estimate)
} else {
  none
}

// Whether some weight would balance it, though no whole number of coins would.
live is_coin_too_heavy = @needs_help
  and workshop.glider.coin is not none
  and @new_ballast is none
  and ballast.suggest(Design { ..workshop.glider, coin: none }, workshop.estimate) is not none

pub live battery_move = if @needs_help {
  battery.suggest(workshop.glider, workshop.estimate)
} else {
  none
}

fn take_ballast(weights: [Item]) {
  workshop.change_ending_gesture(it => it = with_ballast(it, weights))
}

fn take_move(move: Move) {
  workshop.change_ending_gesture(it => it = battery.with_move(it, move))
}

pub view Advice() {
  if not @needs_help { return }

  <section class="advice">
    <h2 class="caption">"To close the gap"</h2>
    if @new_ballast is some(weights) { <BallastFix weights={weights}/> }
    if @is_coin_too_heavy { <NoCoins/> }
    if @battery_move is some(move) { <BatteryFix move={move}/> }
    if @new_ballast is none and @battery_move is none and not @is_coin_too_heavy { <NoFix/> }
  </section>
}

view NoFix() {
  // The search set the glider's own ballast aside, so this does too.
  unballasted = workshop.figures.target?.judge(weigh(with_ballast(workshop.glider, [])))

  <p>
    "No weight of {weights_text(heaviest_item)} on this model, or pair of them, would reach your range. Try a longer "
    if unballasted == :nose_heavy { "tail" } else { "nose" }
    " or a wider range."
  </p>
}

view NoCoins() {
  coin = workshop.glider.coin else return

  <p>
    "No whole number of {coin} g coins on this model would reach your range. Try a lighter coin, or none."
  </p>
}

view BallastFix(weights: List<Item>) {
  <div class="fix ballast-fix">
    <p>
      <strong>{amount_text(weights, workshop.glider.coin)}</strong>
      {detail_text(weights, workshop.glider, workshop.figures)}
      if lean_warning(weights, workshop.glider) is some(warning) {
        <strong class="lean tone-doubtful">{warning}</strong>
      }
    </p>
    <button class="primary" on.click={take_ballast(weights)}>
      {button_label(weights, workshop.glider)}
    </button>
  </div>
}

view BatteryFix(move: Move) {
  placed = workshop.glider.items
  is_alone = placed.count(item => item.kind == :battery) == 1
  name = if is_alone { "the battery" } else { item_name(placed, move.index) }

  <div class="fix battery-fix">
    <p>
      <strong>
        if @new_ballast is none { "Move {name}" } else { "Or move {name}" }
      </strong>
      "to {place_text(workshop.figures, move.to)}"
    </p>
    <button on.click={take_move(move)}>"Move it"</button>
  </div>
}
