test "the shelf keeps the last ten gliders, once each, and no sample" {
  var shelf = Shelf {}
  for number in [1, 2, 3, 4, 5, 6, 7, 8, 9, 10, 11, 5] { shelf.put(Design { name: "{number}" }) }

  shelf.put(Design {})
  for sample in Sample.all { shelf.put(sample.build()) }

  expect shelf.gliders.map(glider => glider.name).join(" ") == "5 11 10 9 8 7 6 4 3 2"
}
