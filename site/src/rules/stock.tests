expect offcut_density(200, 100, 3_300_000) == 165

test "an offcut is rounded to the nearest whole, with halves up, before its limits apply" {
  micrograms = [194_999, 195_000, 1_224_999, 1_225_000, 20_004_999, 20_005_000]
  expect micrograms.map(it => offcut_density(100, 100, it))
    == [none, some(20), some(122), some(123), some(2000), none]
}

expect offcut_density(2000, 2000, 8_000_000_000) == 2000 and offcut_density(1, 1, 20) == 20
expect offcut_density(1, 1, each(0, -120, 9_007_199_254_740_991)) is none
