import ./genetics { possible_children }

test "the odds of resistance follow from which parents have the set" {
  one_each = possible_children([:stone, :moss], [:flour, :butter, :yam, :clay])
  expect percent_resisting(one_each, :river, [:yellow]) == 50
  expect percent_resisting(one_each, :river, [:yellow, :black]) == 25
  expect percent_resisting(one_each, :marsh, [:yellow]) == 0

  // Five of the six pairs from this father have a Clay.
  doubled = possible_children([:moss, :moss], [:clay, :clay, :yam, :plum])
  expect percent_resisting(doubled, :river, [:yellow, :black]) == 83
}

test "each likely flavor is listed once" {
  flavors = likely_flavors(possible_children([:honey, :honey], [:stone, :moss]))
  expect flavors == [Flavor { sweetness: 5, starch: 6 }, Flavor { sweetness: 6, starch: 3 }]
}
