// A saved game is tested against the claims on Game and Notebook as it's read.
import json

import ../testing/games { the_end }
import ../testing/gardener { Plan, play_until }
import ../testing/old_saves { before_feasts, first_release, play_without_tips }
import ./game { Game }

fn loads_with(written: Str, edited: Str) -> Bool {
  expect first_release.contains(written)
  json.try_decode<Game>(first_release.replace(written, edited)) is not none
}

test "a game that the first release saved still loads" {
  game = json.decode<Game>(first_release)
  expect game.month == 4 and game.coins == 60 and game.tray == [5, 6]
  expect game.genome_in(5) == some([:nectar, :flour, :clay])
}

test "but for tips, the same seed and moves give the same game as before there were feasts" {
  expect play_without_tips(1, 14) == json.decode<Game>(before_feasts)
  expect List.filled_by(8, seed => play_without_tips(u32(seed), the_end).coins)
    == [2088, 1750, 1226, 1607, 1380, 1725, 1972, 2332]
}

test "a game that was really played reads back as it was" {
  game = play_until(3, each(Plan.all), each(2, 11, the_end))
  expect json.decode<Game>(json.encode(game)) == game
}

test "a wild ancestor can't be given other sets" {
  sets = each(`["stone","moss","moss"]`, `["stone","clay"]`, `["stone","moss","yam","yam"]`)
  expect not loads_with(`["stone","moss"]`, sets)
}

test "a seedling can't be put back in the tray, or be there twice" {
  expect loads_with(`"tray":[5,6]`, `"tray":[6]`)
  expect not loads_with(`"tray":[5,6]`, each(`"tray":[4,5,6]`, `"tray":[0]`, `"tray":[5,5]`))
}

test "a seedling can't be in a bed while it's still in the tray" {
  expect loads_with(`{"variety":3,`, `{"variety":4,`)
  expect not loads_with(`{"variety":3,`, `{"variety":5,`)
}

test "there can't be more coins than the sales could have earned" {
  coins = each(61, Int.max_value(), -1)
  expect not loads_with(`"coins":60,"cans"`, "\"coins\":{coins},\"cans\"")
  expect not loads_with(`"variety":4,"coins":60`, "\"variety\":4,\"coins\":{coins}")
}
