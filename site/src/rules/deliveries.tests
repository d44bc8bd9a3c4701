import json

import ../testing/games { birthday_game, wedding_game }
import ../testing/old_saves { before_feasts }
import ./feasts { Feast }
import ./game { Game }

test "nothing can be delivered in month 1" {
  var game = Game(each(0, 1, 243))
  game.play(:taste(0))
  expect game.open_order() is none and game.refusal(:deliver(0)) == :no_order
}

test "exactly the hands wanted win the prize, in one month and without the recipe" {
  var game = birthday_game(each(6, 9))
  expect game.open_order()?.recipe == some([:honey, :butter, :yam])
  expect game.genome_in(4) == some([:honey, :flour, :clay])
  game.play(:deliver(4))
  expect game.coins == 60 and game.refusal(:deliver(4)) == :unripe
  game.play(:deliver(5))
  expect game.coins == 170 and game.has_filled(:birthday) and game.open_order() is none
}

test "a missed order keeps what it paid, and its hands don't count toward the next" {
  var game = birthday_game(9)
  game.play(:deliver(4))
  game.play(:end_month)
  expect game.coins == 60 and not game.has_filled(:birthday)
  expect game.open_order()?.feast == :festival and Feast.festival.hands_from(game.deliveries) == 0
  expect game.refusal(:deliver(5)) == :wrong_flavor
}

test "a bunch is delivered only when it's tasted and seedless, and counts for the hands it has" {
  var game = wedding_game(24)
  expect not game.customers().has(:tomas) and game.refusal(:deliver(0)) == :untasted
  game.play(:taste(0))
  game.play(:deliver(0))
  expect game.coins == 10 and Feast.wedding.hands_from(game.deliveries) == 1
  expect game.plant_in(0)?.stage == :resting
  expect game.refusal(:deliver(4)) == :untasted
  game.play(:taste(4))
  expect game.variety(6).known_flavor().distance_to(game.order_for(:wedding).host.wish()) == 1
  expect game.refusal(:deliver(4)) == :has_seeds and game.refusal(:deliver(6)) == :no_plant
}

test "the bunch that fills an order is paid for in full, and closes it" {
  var game = wedding_game(29)
  expect game.coins == 130 and Feast.wedding.hands_from(game.deliveries) == 13
  expect game.refusal(:deliver(0)) is none
  game.play(:deliver(5))
  expect game.coins == 390 and game.refusal(:deliver(0)) == :order_filled
  expect json.decode<Game>(json.encode(game)) == game
}

test "the host still buys at the stall, which doesn't count toward the order" {
  var game = wedding_game(28, skipping: 27)
  game.play(:deliver(5))
  if each(true, false) {
    game.play(:deliver(0))
    expect game.coins == 140 and game.refusal(:sell(0, :tomas)) == :unripe
    game.play(:sell(4, :tomas))
    expect game.coins == 144 and Feast.wedding.hands_from(game.deliveries) == 14
  } else {
    game.play(:sell(0, :tomas))
    expect game.coins == 160 and Feast.wedding.hands_from(game.deliveries) == 13
    expect game.refusal(:deliver(0)) == :unripe
  }
}

test "an order isn't open once the game is over" {
  var game = wedding_game(30)
  expect game.open_order() is not none
  game.play(:end_month)
  expect game.open_order() is none and game.refusal(:deliver(5)) == :game_over
}

test "a game that was saved before there were feasts has nothing delivered" {
  game = json.decode<Game>(before_feasts)
  expect game.coins == 502 and game.deliveries == [] and game.open_order()?.feast == :festival
}

test "a saved game can't have a delivery of no variety, or a prize that it hasn't won" {
  saved = json.encode(wedding_game(29))
  (written, edited) = each(
    (`"variety":7,"hands"`, `"variety":13,"hands"`),
    (`"hands":1,"coins":10`, `"hands":1,"coins":61`),
    (`"coins":130`, `"coins":330`),
  )
  expect saved.contains(written) and json.try_decode<Game>(saved.replace(written, edited)) is none
}
