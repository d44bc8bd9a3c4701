// What earlier releases saved, and games whose saves have been edited.
import json

import ../rules/game { Game, tips_in }

// It's April. Big Mike, variety 4, is in two beds, and its siblings 5 and 6 are in the tray.
pub const first_release: Str = embed "samples/first_release.json"

// The last release without feasts saved this in month 14, with 502 coins.
pub const before_feasts: Str = embed "samples/before_feasts.json"

// The last release without tips saved this in month 4, just after Mina had bought Silk Tusk.
pub const before_tips: Str = embed "samples/before_tips.json"

// When tips went by variety, this was saved with seed 26 in month 7. Mina had just bought Sunday
// Sickle, and had tipped for it as she had for its twin.
pub const two_tips_for_one_fruit: Str = embed "samples/two_tips_for_one_fruit.json"

// The game can't have more coins than its sales could have earned.
pub fn with_coins(game: Game, coins: Int) -> Game {
  (written, edited) = ("\"coins\":{game.coins},\"cans\"", "\"coins\":{coins},\"cans\"")
  saved = json.encode(game)
  expect saved.contains(written)
  json.decode<Game>(saved.replace(written, edited))
}

// The same game, as a release without tips would have saved it. They mustn't have been spent.
pub fn without_tips(game: Game) -> Game {
  saved = json.encode(with_coins(game, game.coins - tips_in(game.sales)))
  json.decode<Game>(saved.replace(`,"tip":20`, ""))
}
