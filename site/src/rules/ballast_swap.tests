import ./sketches { item }

test "a swap is a trim only if the old and new ballast are on just the same cells" {
  (left, right) = (item(:ballast, 1.8, 0, column: -6), item(:ballast, 1.8, 0, column: 6))
  carried: List<List<Item>> = [
    [Item { ..right, grams: 0.5 }, item(:servo, 3.7, 15), Item { ..left, grams: 2.0 }],
    [left, right, right],
    [right],
    [left, right, item(:ballast, 0.1, 15, column: 20)],
    [Item { ..left, kind: :motor }, Item { ..right, kind: :motor }],
  ]
  expect carried.map(items => trim(Design { items }, [left, right]))
    == [some(1_100_000), some(-1_800_000), none, none, none]
}

expect trim(Design {}, []) is none

test "a trim is in coins only if the ballast on each cell is whole coins" {
  (left, right) = (item(:ballast, 2.4, 0, column: -6), item(:ballast, 2.4, 0, column: 6))
  carried: List<List<Item>> = [
    [
      Item { ..left, grams: 1.2 },
      Item { ..right, grams: 1.2 },
      Item { ..right, kind: :fin, grams: 0.8 },
    ],
    [left, right, Item { ..right, grams: 0.5 }, Item { ..right, grams: 0.7 }],
    [Item { ..left, grams: 1.8 }, Item { ..right, grams: 1.8 }],
    [left, Item { ..right, grams: 1.3 }],
    [right],
  ]
  expect carried.map(items => trim_in_coins(Design { items, coin: 1.2 }, [left, right]))
    == [some(2), some(-1), none, none, none]
}
