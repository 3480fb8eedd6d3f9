test "each weight is taken at both of its limits" {
  expect read_item_grams("0.1") == 0.1 and read_item_grams("1000") == 1000.0
  expect read_built_grams("0.1") == 0.1 and read_built_grams("10000") == 10_000.0
  expect read_coin("0.1") == 0.1 and read_coin("50") == 50.0 and read_coin(" ") is none
}

test "a weight that's just past a limit is refused, with both limits" {
  expect read_item_grams(each("0", "1000.1")) fails Refused {
    reason: "Enter a weight from 0.1 to 1000 g, with at most one decimal.",
  }

  expect read_built_grams(each("0", "10000.1")) fails Refused {
    reason: "Enter a weight from 0.1 to 10000 g, with at most one decimal.",
  }

  expect read_coin(each("0", "50.1")) fails Refused {
    reason: "Enter a weight from 0.1 to 50 g, with at most one decimal, or leave it empty.",
  }
}

test "an offcut is refused for its sides first, then its grams, and then the sheet's weight" {
  expect read_offcut("1", "2000", "0.2") == 100
  expect read_offcut("100", each("0", "2001"), "") fails Refused {
    reason: "Enter the length and width in whole millimeters, from 1 to 2000.",
  }

  expect read_offcut("100", "100", "") fails Refused {
    reason: "Enter the offcut's weight in grams, such as 3.3 or 3,3.",
  }

  expect read_offcut("100", "100", "30") fails Refused {
    reason: "A sheet has to weigh from 20 to 2000 g/m², and that offcut doesn't.",
  }
}
