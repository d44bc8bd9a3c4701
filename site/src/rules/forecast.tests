import ./game { Game }
import ./genetics { possible_children }
import ./moves { BedId }

test "the odds of resistance follow from which parents have the set" {
  one_each = possible_children([:stone, :moss], [:flour, :butter, :yam, :clay])
  expect percent_resisting(one_each, :river, [:yellow]) == 50
  expect percent_resisting(one_each, :river, [:yellow, :black]) == 25
  expect percent_resisting(one_each, :marsh, [:yellow]) == 0

  // Five of the six pairs from this father have a Clay.
  doubled = possible_children([:moss, :moss], [:clay, :clay, :yam, :plum])
  expect percent_resisting(doubled, :river, [:yellow, :black]) == 83
}

test "each likely flavor is listed once" {
  flavors = likely_flavors(possible_children([:honey, :honey], [:stone, :moss]))
  expect flavors == [Flavor { sweetness: 5, starch: 6 }, Flavor { sweetness: 6, starch: 3 }]
}

// Beds 0 and 2 begin with two sets, and beds 1 and 3 with four. The seeds below are fixed, so these
// tests give the same counts on every run.
fn seedlings_of(edit game: Game, mother: BedId, father: BedId) -> List<Genome> {
  for bed in [mother, father] {
    if game.plant_in(bed)?.water == 0 { game.play(:water(bed)) }
  }

  game.play(:cross(mother, father))
  game.tray.map(id => game.variety(id).genome)
}

// True if a count is within four standard deviations of what these odds would give.
fn fits_odds(count: Int, tries: Int, ways_in_36: Int) -> Bool {
  (36 * count - tries * ways_in_36).pow(2) <= 16 * tries * ways_in_36 * (36 - ways_in_36)
}

test "over many games, each seedling comes up as often as the forecast says" {
  (mother, father) = each((0, 2), (0, 1), (3, 2), (1, 3))
  forecast = possible_children(
    Game(0).genome_in(mother) else panic("it's planted"),
    Game(0).genome_in(father) else panic("it's planted"),
  )

  var seedlings = List<Genome>()
  for seed in 0..2400 {
    var game = Game(u32(seed))
    seedlings += seedlings_of(edit game, mother, father)
  }

  for child in forecast {
    ways = forecast.count(other => other == child)
    expect fits_odds(seedlings.count(other => other == child), seedlings.size, ways)
  }
}

test "a seedling matches its sibling, or next month's, only as often as chance would have it" {
  var broods = List<List<Genome>>()
  for seed in 0..2400 {
    var game = Game(u32(seed))
    january = seedlings_of(edit game, 1, 3)
    game.play(:end_month)
    broods.push(january + seedlings_of(edit game, 1, 3))
  }

  for later in 0..6 {
    for earlier in 0..later {
      expect fits_odds(broods.count(brood => brood[earlier] == brood[later]), broods.size, 1)
    }
  }
}
