fn banana(sweetness: Level, starch: Level, seeds: Size = 0) -> Fruit {
  Fruit { flavor: Flavor { sweetness, starch }, seeds }
}

test "stars fall as a fruit gets further from the wish" {
  // Mina wishes for sweetness 8 and starch 3.
  expect List.filled_by(11, sweetness => Customer.mina.stars(banana(sweetness, 3)))
    == [1, 1, 2, 2, 3, 3, 4, 5, 5, 5, 4]
  expect List.filled_by(11, starch => Customer.mina.stars(banana(7, starch)))
    == [3, 3, 4, 5, 4, 3, 3, 2, 2, 1, 1]
}

test "seeds cost two stars, and a dozen or more cost three" {
  expect [0, 1, 11, 12, 30].map(seeds => Customer.mina.stars(banana(8, 3, seeds)))
    == [5, 3, 3, 2, 2]
  expect Customer.mina.stars(banana(0, 10, 30)) == 1
}

test "a bunch is paid for by the hand" {
  expect [1, 3, 5, 6, 8].map(sweetness => Customer.mina.price(banana(sweetness, 3), 6))
    == [6, 12, 24, 42, 60]
  expect Customer.mina.price(banana(8, 3), 2) == 20
}

test "four different customers come each month" (seed: u32) {
  var chance = random.new(seed)
  expect Set.of(draw_customers(edit chance)).size == 4
}
