// One game of seed 0, with Silk Tusk in bed 4 and Sunday Parrot in bed 5. Beds are numbered from 0.
import json

import ./game { Game }
import ./moves { Move }

// The last release without tips saved this in month 4, just after Mina had bought Silk Tusk.
pub const before_tips: Str = embed "samples/before_tips.json"

// It's month 4, and both are ripe and tasted.
pub fn two_new_bananas() -> Game {
  var game = Game(0)
  for move in [Move.cross(0, 3), :plant_seedling(4, 4), :plant_seedling(5, 5)] { game.play(move) }
  tend_until(edit game, 4)
  for bed in [4, 5] { game.play(:taste(bed)) }
  game
}

pub fn tend_until(edit game: Game, month: Int) {
  while game.month < month {
    for bed in [4, 5] {
      if game.refusal(:water(bed)) is none { game.play(:water(bed)) }
    }

    game.play(:end_month)
  }
}

test "a game that was saved before there were tips loads as it was" {
  var game = two_new_bananas()
  game.play(:sell(4, :mina))
  expect json.decode<Game>(before_tips) == game and game.coins == 60
}
