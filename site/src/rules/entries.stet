// Reads the numbers that a person types. Each reader returns none for anything else.
import unicode
import ./items { Tenths }

// Turns the digits of any script into ASCII, and a decimal comma into a point.
fn respelled(typed: Str) -> Text {
  var text = ""
  for c in unicode.trim(typed).chars {
    match unicode.digit_value(c) {
      some(digit) => text.add("{digit}")
      none => text.push_char(if c is ',' | '٫' | '，' | '．' { '.' } else { c })
    }
  }

  text
}

pub fn read_whole(typed: Str) -> Int? { respelled(typed).to_int() }

// Even zeros are refused after the first decimal, or "1,000" would be taken for one gram.
pub fn read_tenths(typed: Str) -> Tenths? {
  text = respelled(typed)
  if text.cut('.').1 is some(decimals) and decimals.size > 1 { return none }
  Tenths.read(text)
}

type Millionths = Decimal(6)

// Reads grams to any precision that a scale has.
pub fn read_micrograms(typed: Str) -> Int? { Millionths.read(respelled(typed))?.units }
