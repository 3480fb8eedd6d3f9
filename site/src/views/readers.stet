// Reads what's typed in each field, or fails with a sentence that says what's allowed.
import unicode
import ../rules/coins { Coin, heaviest_coin }
import ../rules/entries { read_micrograms, read_tenths, read_whole }
import ../rules/items { Grams, Tenths, heaviest_item, least_weight }
import ../rules/stock {
  Density, Side, least_density, longest_side, most_density, offcut_density, shortest_side,
}
import ../rules/weigh_in { BuiltGrams, heaviest_glider }
import ./wording { weights_text }

pub data Refused { reason: Text }

fn read_weight(typed: Str, heaviest: Tenths, or_else: Str = "") -> Tenths {
  if read_tenths(typed) is some(grams) and least_weight <= grams <= heaviest { return grams }
  fail Refused {
    reason: "Enter a weight from {weights_text(heaviest)}, with at most one decimal{or_else}.",
  }
}

pub fn read_item_grams(typed: Str) -> Grams { read_weight(typed, heaviest_item) }

pub fn read_built_grams(typed: Str) -> BuiltGrams { read_weight(typed, heaviest_glider) }

// An empty field means no coin.
pub fn read_coin(typed: Str) -> Coin? {
  if unicode.trim(typed).is_empty() { return none }
  read_weight(typed, heaviest_coin, or_else: ", or leave it empty")
}

pub fn read_from_nose(typed: Str) -> Int {
  read_whole(typed)
    else fail Refused { reason: "Enter where it balances in whole millimeters from the nose." }
}

fn read_between(typed: Str, least: Int, most: Int, refusal: Str) -> Int {
  if read_whole(typed) is some(number) and least <= number <= most { return number }
  fail Refused { reason: refusal }
}

const densities = "{least_density} to {most_density} g/m²"

pub fn read_density(typed: Str) -> Density {
  read_between(typed, least_density, most_density, "Enter a whole number from {densities}.")
}

fn read_side(typed: Str) -> Side {
  refusal =
    "Enter the length and width in whole millimeters, from {shortest_side} to {longest_side}."
  read_between(typed, shortest_side, longest_side, refusal)
}

pub fn read_offcut(length: Str, width: Str, grams: Str) -> Density {
  (long, wide) = (read_side(length), read_side(width))
  micrograms = read_micrograms(grams)
    else fail Refused { reason: "Enter the offcut's weight in grams, such as 3.3 or 3,3." }
  offcut_density(long, wide, micrograms)
    else fail Refused { reason: "A sheet has to weigh from {densities}, and that offcut doesn't." }
}
