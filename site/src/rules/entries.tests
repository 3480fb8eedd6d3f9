test "grams take a point or a comma, in the digits of any script" {
  expect read_tenths(each("8.5", "8,5", " 8,5 ", "08.5", "٨٫٥", "８．５")) == 8.5
}

expect read_tenths("8") == 8.0 and read_tenths(",5") == 0.5

test "hundredths are refused, and so is anything that might be thousands" {
  expect read_tenths(each("8.55", "8,55", "1,000", "1.000", "10,000", "1,000.0", "1,2,3")) is none
}

expect read_tenths(each("", ",", "heavy", "8 g", "8 5", "99999999999999999999")) is none

expect read_whole(" 165 ") == 165 and read_whole("-12") == -12
expect read_whole(each("", "16.5", "16,5", "1,050", "99999999999999999999")) is none

expect read_micrograms("4,9") == 4_900_000 and read_micrograms("1.225") == 1_225_000
expect read_micrograms(each("", "light", "99999999999999999999")) is none
