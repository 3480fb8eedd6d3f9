// The ways to bring the balance into range, each with a button that carries it out.
import ../rules/ballast
import ../rules/ballast_swap { ballast_of, trim, trim_in_coins, with_ballast }
import ../rules/battery { Move }
import ../rules/cautions { becomes_lopsided }
import ../rules/coins
import ../rules/design { Design }
import ../rules/grid { Cell }
import ../rules/items { Item, heaviest_item }
import ../rules/weight { weigh, weigh_items }
import ../workshop
import ./wording { grams_text, item_name, place_text, weights_text }

live needs_help = workshop.figures.verdict is :unstable | :tail_heavy | :nose_heavy

pub live new_ballast = if @needs_help {
  ballast.suggest(workshop.glider, workshop.estimate)
} else {
  none
}

// Whether some weight would balance it, though no whole number of coins would.
live is_coin_too_heavy = @needs_help
  and workshop.glider.coin is not none
  and @new_ballast is none
  and ballast.suggest(Design { ..workshop.glider, coin: none }, workshop.estimate) is not none

pub live battery_move = if @needs_help {
  battery.suggest(workshop.glider, workshop.estimate)
} else {
  none
}

fn take_ballast(weights: [Item]) {
  workshop.change_ending_gesture(it => it = with_ballast(it, weights))
}

fn take_move(move: Move) {
  workshop.change_ending_gesture(it => it = battery.with_move(it, move))
}

pub view Advice() {
  if not @needs_help { return }

  <section class="advice">
    <h2 class="caption">"To close the gap"</h2>
    if @new_ballast is some(weights) { <BallastFix weights={weights}/> }
    if @is_coin_too_heavy { <NoCoins/> }
    if @battery_move is some(move) { <BatteryFix move={move}/> }
    if @new_ballast is none and @battery_move is none and not @is_coin_too_heavy { <NoFix/> }
  </section>
}

view NoFix() {
  // The search set the glider's own ballast aside, so this does too.
  unballasted = workshop.figures.target?.judge(weigh(with_ballast(workshop.glider, [])))

  <p>
    "No weight of {weights_text(heaviest_item)} on this model, or pair of them, would reach your range. Try a longer "
    if unballasted == :nose_heavy { "tail" } else { "nose" }
    " or a wider range."
  </p>
}

view NoCoins() {
  coin = workshop.glider.coin else return

  <p>
    "No whole number of {coin} g coins on this model would reach your range. Try a lighter coin, or none."
  </p>
}

view BallastFix(weights: List<Item>) {
  present = weigh_items(ballast_of(workshop.glider)).micrograms

  <div class="fix ballast-fix">
    <p>
      if weights.first() is some(first) {
        place = place_text(workshop.figures, Cell { ..first.cell, column: 0 })
        in_coins = coins.count_in(first.grams, workshop.glider.coin)
          .map(count => "{count.with_noun("coin")} ({first.grams} g)")
        if weights.size == 1 {
          <strong>{in_coins else "{first.grams} g of ballast"}</strong>
          {place}
        } else {
          <strong>"{in_coins else "{first.grams} g"} on each side"</strong>
          "{place}, {first.cell.column.abs() * workshop.figures.cell_mm} mm out"
        }
        if present > 0 { ", in place of the {grams_text(present)} it has" }
        if trim(workshop.glider, weights) is some(gain) {
          count = trim_in_coins(workshop.glider, weights)
          amount = count?.abs().with_noun("coin") else grams_text(gain.abs())
          ". That's {amount} {if gain < 0 { "less" } else { "more" }} in total."
        }
      } else {
        <strong>"No ballast"</strong>
        "It balances without the {grams_text(present)} it has"
      }
      if becomes_lopsided(workshop.glider, with_ballast(workshop.glider, weights)) {
        <strong class="lean tone-doubtful">
          if weights.is_empty() { "Taking it off" } else { "The swap" }
          " will leave one side heavier."
        </strong>
      }
    </p>
    <button class="primary" on.click={take_ballast(weights)}>
      if weights.is_empty() { "Take it off" } else if present > 0 { "Swap it" } else { "Add it" }
    </button>
  </div>
}

view BatteryFix(move: Move) {
  placed = workshop.glider.items
  is_alone = placed.count(item => item.kind == :battery) == 1
  name = if is_alone { "the battery" } else { item_name(placed, move.index) }

  <div class="fix battery-fix">
    <p>
      <strong>
        if @new_ballast is none { "Move {name}" } else { "Or move {name}" }
      </strong>
      "to {place_text(workshop.figures, move.to)}"
    </p>
    <button on.click={take_move(move)}>"Move it"</button>
  </div>
}
