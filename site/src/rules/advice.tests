import ./gardener { play_until }

test "Leela warns of a blight, and then points to the parents or the forager" {
  expect advise(play_until(0, :expects_both_blights, 7)) == :beware(:yellow)
  expect advise(play_until(0, :expects_both_blights, 10)) == :breed_resistance
  expect advise(play_until(0, :plants_only_clones, 10)) == :recover(:moss)
}

test "she doesn't suggest a cross that can't be made" {
  var game = Game(0)
  game.play(:dig_up(0))
  expect advise(game) == :cross
  game.play(:cross(1, 3))
  expect advise(game) == :cross_next_month
  game.play(:dig_up(2))
  expect advise(game) == :find_a_parent(2)
}

test "she gives up on breeding once a seedling couldn't fruit in time" {
  expect advise(play_until(0, :plants_only_clones, 27)) == :recover(:moss)
  expect advise(play_until(0, :plants_only_clones, 28)) == :wind_down
}
