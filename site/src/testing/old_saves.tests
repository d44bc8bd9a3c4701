// What earlier releases saved, and games whose saves have been edited.
import json

import ../rules/game { Game, tips_in }
import ./gardener { play_until, sell_by_price }

// It's April. Big Mike, variety 4, is in two beds, and its siblings 5 and 6 are in the tray.
pub const first_release: Str = embed "samples/first_release.json"

// The last release without feasts saved this in month 14, with 502 coins.
pub const before_feasts: Str = embed "samples/before_feasts.json"

// The last release without tips saved this in month 4, just after Mina had bought Silk Tusk.
pub const before_tips: Str = embed "samples/before_tips.json"

// When tips went by variety, this was saved with seed 26 in month 7. Mina had just bought Sunday
// Sickle, and had tipped for it as she had for its twin.
pub const two_tips_for_one_fruit: Str = embed "samples/two_tips_for_one_fruit.json"

fn edited(game: Game, written: Str, replacement: Str) -> Game {
  json.try_decode<Game>(json.encode(game).replace(written, replacement))
    else panic("the edited save keeps the rules")
}

// The game can't have more coins than its sales could have earned.
pub fn with_coins(game: Game, coins: Int) -> Game {
  changed = edited(game, "\"coins\":{game.coins},\"cans\"", "\"coins\":{coins},\"cans\"")
  expect changed.coins == coins
  changed
}

// The same game, as a release without tips would have saved it. They mustn't have been spent.
pub fn without_tips(game: Game) -> Game {
  edited(with_coins(game, game.coins - tips_in(game.sales)), `,"tip":20`, "")
}

// The gardener's game as it went before there were tips, which are taken away before they're spent.
pub fn play_without_tips(seed: u32, month: Int) -> Game {
  play_until(seed, :expects_both_blights, month, sell: sell_without_tips)
}

fn sell_without_tips(edit game: Game) {
  sell_by_price(edit game)
  game = without_tips(game)
}
