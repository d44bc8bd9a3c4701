test "the guess is the average of the sets, to the nearest point" {
  // Sweetness is (9 + 2 + 6) / 3 = 5.67, and starch is (2 + 9 + 8) / 3 = 6.33.
  expect guess_flavor([:honey, :flour, :butter]) == Flavor { sweetness: 6, starch: 6 }
  expect guess_flavor([:honey, :nectar]) == Flavor { sweetness: 9, starch: 4 }
}

test "a fertile plant has the seeds of all its sets" {
  expect fruit_of([:stone, :moss]).seeds == 18
  expect fruit_of([:flour, :butter, :yam, :clay]).seeds == 11
  expect fruit_of([:stone, :lime, :reed]).seeds == 0
}

test "tasting can surprise" {
  expect fruit_of([:honey, :flour, :butter]).flavor == Flavor { sweetness: 5, starch: 5 }
}

test "the same sets give the same fruit, whichever parent they came from" (genome: Genome) {
  expect fruit_of(genome) == fruit_of(genome.sorted_by(set => Int(set)))
}
