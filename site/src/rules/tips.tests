// Unless a test gives a seed, Silk Tusk is in bed 4 and Sunday Parrot in bed 5, counting from 0.
import json

import ../testing/games { play_all, tend_until, two_new_bananas }
import ../testing/old_saves { before_tips, without_tips }
import ./accounts { earned_by, takings_in }
import ./customers { Customer }
import ./fruit { Flavor }
import ./game { Game }
import ./moves { BedId }

fn sell(edit game: Game, bed: BedId, customer: Customer) -> Int {
  before = game.coins
  game.play(:sell(bed, customer))
  game.coins - before
}

test "a regular tips for five stars, and not for fewer" {
  var game = two_new_bananas()
  (bed, customer, coins) =
    each<(BedId, Customer, Int)>((4, :mina, 80), (4, :farid, 80), (4, :ravi, 24), (5, :mina, 80))
  expect sell(edit game, bed, customer) == coins
  expect takings_in(game.sales, game.deliveries, 4) == coins
}

test "each regular tips once for each fruit, and a side shoot isn't new" {
  var game = two_new_bananas()
  expect sell(edit game, 4, :mina) == 80
  tend_until(edit game, 6)
  expect sell(edit game, 5, :mina) == 80
  play_all(edit game, [:dig_up(2), :plant_shoot(4, 2)])
  tend_until(edit game, 7)
  expect sell(edit game, 4, :farid) == 80
  tend_until(edit game, 8)
  expect sell(edit game, 2, :mina) == 60
  expect game.coins == 300 and earned_by(game.sales, game.deliveries, 4) == 220
}

test "a seedling isn't new to a regular who has bought its twin" {
  var game = two_new_bananas(seed: 26)
  expect game.genome_in(4) == game.genome_in(5) and sell(edit game, 4, :mina) == 80
  tend_until(edit game, 7)
  expect sell(edit game, 5, :mina) == 60 and game.coins == 140
}

test "nor is one with other sets, if its fruit is the same" {
  var game = two_new_bananas(seed: 19, father: 1, first: 5)
  expect game.variety(5).genome.any(set => not game.variety(6).genome.has(set))
  expect [5, 6].all(id => game.variety(id).fruit().flavor == Flavor { sweetness: 6, starch: 7 })
  expect sell(edit game, 4, :leela) == 80
  tend_until(edit game, 5)
  expect sell(edit game, 5, :leela) == 60 and game.coins == 140
}

test "a sale in an older save counts as the first time for that fruit's twin" {
  var game = two_new_bananas(seed: 26)
  game.play(:sell(4, :mina))
  var loaded = json.decode<Game>(json.encode(without_tips(game)))
  tend_until(edit loaded, 7)
  expect sell(edit loaded, 5, :mina) == 60
}

test "a delivery earns no tip, and doesn't use one up" {
  var game = two_new_bananas()
  play_all(edit game, [:sell(4, :mina), :deliver(5)])
  expect game.open_order()?.host == :mina and game.coins == 140
  tend_until(edit game, 6)
  expect sell(edit game, 5, :mina) == 80
}

test "a game that was saved before there were tips loads as it was, with its first times used" {
  var game = two_new_bananas()
  game.play(:sell(4, :mina))
  var loaded = json.decode<Game>(before_tips)
  expect loaded == without_tips(game) and loaded.coins == 60
  tend_until(edit loaded, 6)
  (bed, coins) = each<(BedId, Int)>((4, 60), (5, 80))
  expect sell(edit loaded, bed, :mina) == coins
}

test "a saved game can't have a tip of another size, or the coins of one that wasn't given" {
  var game = two_new_bananas()
  game.play(:sell(4, :mina))
  saved = json.encode(game)
  expect json.decode<Game>(saved) == game
  (written, edited) =
    each((`"tip":20`, `"tip":21`), (`"tip":20`, `"tip":0`), (`"coins":80`, `"coins":81`))
  expect saved.contains(written) and json.try_decode<Game>(saved.replace(written, edited)) is none
}
