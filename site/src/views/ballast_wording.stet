// How a suggestion of ballast is put into words.
import ../rules/ballast_swap { ballast_of, trim, trim_in_coins, with_ballast }
import ../rules/cautions { becomes_lopsided }
import ../rules/coins { Coin }
import ../rules/design { Design }
import ../rules/grid { Cell }
import ../rules/items { Item }
import ../rules/survey { Survey }
import ../rules/weight { weigh_items }
import ./wording { grams_text, place_text }

// What to put on, as in "2 coins (2.4 g) on each side".
pub fn amount_text(weights: [Item], coin: Coin?) -> Text {
  first = weights.first() else return "No ballast"
  grams = "{first.grams} g"
  counted = as_coins(first, coin).map(count => "{count} ({grams})")
  if weights.size == 1 {
    counted else "{grams} of ballast"
  } else {
    "{counted else grams} on each side"
  }
}

// Where it goes, and what it replaces.
pub fn detail_text(weights: [Item], glider: Design, figures: Survey) -> Text {
  first = weights.first() else return "It balances without {present_text(glider)}"
  var text = place_text(figures, Cell { ..first.cell, column: 0 })
  if weights.size > 1 {
    text.add(", {first.cell.column.abs() * figures.cell_mm} mm out")
  }

  if not ballast_of(glider).is_empty() { text.add(", in place of {present_text(glider)}") }
  if trim_text(weights, glider) is some(change) { text.add(". That's {change} in total.") }
  text
}

pub fn lean_warning(weights: [Item], glider: Design) -> Text? {
  if not becomes_lopsided(glider, with_ballast(glider, weights)) { return none }
  cause = if weights.is_empty() { "Taking it off" } else { "The swap" }
  "{cause} will leave one side heavier."
}

pub fn button_label(weights: [Item], glider: Design) -> Text {
  if weights.is_empty() { return "Take it off" }
  if ballast_of(glider).is_empty() { "Add it" } else { "Swap it" }
}

// What the mat says beside one suggested weight.
pub fn mat_label(weight: Item, coin: Coin?) -> Text {
  amount = as_coins(weight, coin) else "{weight.grams} g"
  "{amount} here"
}

fn present_text(glider: Design) -> Text {
  "the {grams_text(weigh_items(ballast_of(glider)).micrograms)} it has"
}

// As in "1 coin more" or "5.4 g less".
fn trim_text(weights: [Item], glider: Design) -> Text? {
  gain = try trim(glider, weights)
  amount =
    trim_in_coins(glider, weights).map(count => coins_text(count.abs())) else grams_text(gain.abs())
  "{amount} {if gain < 0 { "less" } else { "more" }}"
}

fn as_coins(weight: Item, coin: Coin?) -> Text? {
  coins_text(try coins.count_in(weight.grams, coin))
}

fn coins_text(count: Int) -> Text { count.with_noun("coin") }
