import ../testing/games { first_sale, game_after, play_all, tend_until }
import ../testing/gardener { play_until }
import ./market { best_offer }
import ./moves { Move }

fn advice_after(moves: [Move], month: Int = 1) -> Advice {
  advise(game_after(first_sale + moves, month: month))
}

test "Leela warns of a blight, and then points to the parents or the forager" {
  expect advise(play_until(0, :expects_both_blights, 7)) == :beware(:yellow)
  expect advise(play_until(0, :expects_both_blights, 10))
    == :cross_for_shields(grows_seedless: true)
  expect advise(play_until(0, :plants_only_clones, 10)) == :buy_parent(:with_shield(:moss))
}

test "she doesn't suggest a cross that can't be made" {
  var game = Game(0)
  game.play(:dig_up(0))
  expect advise(game) == :cross
  game.play(:cross(1, 3))
  expect advise(game) == :cross_next_month
  game.play(:dig_up(2))
  expect advise(game) == :buy_parent(:with_sets(2))
}

test "she gives up on breeding once a seedling couldn't fruit in time" {
  expect advise(play_until(0, :never_crosses, 27)) == :cross_for_shields(grows_seedless: false)
  expect advise(play_until(0, each(:never_crosses, :plants_only_clones), 28)) == :wind_down

  var game = play_until(0, :never_crosses, 27)
  game.play(:cross(0, 1))
  expect advise(game) == :wind_down
}

test "a side shoot is a parent in time if it's planted by month 26" {
  // The shoot is left as the only plant with Moss.
  (month, advice) =
    each<(Int, Advice)>((26, :cross_for_shields(grows_seedless: false)), (27, :wind_down))
  copied: List<Move> = [:plant_shoot(2, 4), :dig_up(2)]
  watered: List<Move> = if month == 26 { [:water(2)] } else { [] }
  var game = game_after(first_sale, month: month)
  play_all(edit game, watered + copied)
  expect advise(game) == advice
}

// An ancestor bought in month 26 has time for three seedlings, with one bunch each: 180 coins.
test "she doesn't send you to the forager once the fee is unlikely to be earned back" {
  expect advise(play_until(0, :plants_only_clones, 21)) == :buy_parent(:with_shield(:moss))
  expect advise(play_until(0, :plants_only_clones, each(22..=25))) == :skip_the_forager
  expect advise(play_until(0, :plants_only_clones, each(26, 27))) == :wind_down
}

test "her first lesson is about the bunch with the highest price, whatever the tip" {
  bred: List<Move> = [
    :cross(0, 3), :plant_seedling(4, 4), :end_month, :water(2), :water(0), :cross(0, 2),
    :plant_seedling(7, 5),
  ]
  var game = game_after(bred, seed: 648)

  // Agnes offers 10 and a tip for the seedless bunch in bed 4, and 12 for the seedy one in bed 5.
  tend_until(edit game, 12)
  for bed in [4, 5] { game.play(:taste(bed)) }
  expect best_offer(game, :agnes)?.bed == 4 and advise(game) == :sell_first(true)
}

test "she notices when there's no parent with four sets" {
  expect advice_after([:dig_up(1), :dig_up(3)]) == :buy_parent(:with_sets(4))
}

test "she advises against the fee when every parent with two sets, or with four, is gone" {
  dug = each<List<Move>>([:dig_up(0), :dig_up(2)], [:dig_up(1), :dig_up(3)])
  month = each(22..=25)
  expect advice_after(dug, month: month) == :skip_the_forager
}

test "she asks for water only while there's some in the barrel" {
  dry: List<Move> = [:cross(0, 1), :plant_seedling(4, 4), :end_month]
  expect advice_after(dry) == :water
  expect advice_after(dry + [:water(0), :water(1), :water(2)]) == :wait
}

test "she suggests side shoots until there are three good plants" {
  grown: List<Move> = [
    :cross(0, 1), :plant_seedling(4, 4), :water(4), :end_month, :end_month, :plant_shoot(4, 5),
  ]
  expect advice_after(grown) == :spread(4)
  expect advice_after(grown + [:water(5), :end_month, :dig_up(0), :plant_shoot(4, 0)]) == :chat
}

test "a resistance that only seedless plants have is as good as lost" {
  // Variety 4 gets Moss from Old Stony, which is then dug up. It has no Clay for Black Streak.
  bred: List<Move> = [:water(2), :cross(2, 3), :plant_seedling(4, 4), :dig_up(2)]
  expect advice_after(bred, month: 10) == :spread(4)
  expect advice_after(bred, month: 19) == :buy_parent(:with_shield(:moss))
}

test "she doesn't send you to the forager for a set that a parent in the tray has" {
  // Old Stony has fertile seedlings with Honey Finger, and is then dug up.
  bred: List<Move> = [:water(2), :cross(2, 0), :dig_up(2)]
  expect advice_after(bred, month: 10) == :plant_parent(4)
}
