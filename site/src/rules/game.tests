import json

import ../testing/games { game_after, play_all, skip_to }

fn Game.earn(edit self, coins: Size) {
  @sales += List.filled(coins, Sale { month: @month, customer: :mina, variety: 0, coins: 1 })
  @coins += coins
}

fn Game.damages(self) -> List<Int> {
  List.filled_by(bed_count, bed => @plant_in(bed)).filter_map(plant => plant?.damage)
}

test "the barrel has three cans a month" {
  var game = Game(0)
  for bed in 0..3 { game.play(:water(bed)) }
  expect game.plant_in(2)?.water == 2
  expect game.refusal(:water(2)) == :soaked
  expect game.refusal(:water(3)) == :no_cans
  expect game.refusal(:water(4)) == :no_plant
  game.play(:end_month)
  expect game.cans == 3
}

test "a grown plant with water gives one side shoot a month, into an empty bed" {
  var game = Game(0)
  expect game.refusal(:plant_shoot(0, each(0, 1, 6))) == :no_room
  expect game.refusal(:plant_shoot(2, 4)) == :thirsty
  game.play(:plant_shoot(0, 4))
  expect game.genome_in(4) == some([:honey, :nectar])
  expect game.refusal(:plant_shoot(0, 5)) == :no_shoot_left
  expect game.refusal(:plant_shoot(4, 5)) == :too_young
  game.play(:water(0))
  game.play(:end_month)
  expect game.refusal(:plant_shoot(0, 5)) is none
}

test "digging empties a bed, but clearing one costs money" {
  var game = Game(0)
  game.play(:dig_up(0))
  expect game.beds[0] == :empty
  expect game.refusal(:dig_up(6)) == :no_plant
  game.earn(79)
  expect game.refusal(:clear(6)) == :too_few_coins
  game.earn(1)
  expect game.refusal(:clear(1)) == :not_overgrown
  game.play(:clear(6))
  expect game.beds[6] == :empty and game.coins == 0
}

test "the first blight spares only Old Stony and its shoot, and the second spares neither" {
  var game = Game(0)
  game.play(:water(2))
  game.play(:plant_shoot(2, 4))
  game.play(:plant_shoot(0, 5))
  skip_to(edit game, 9)
  expect game.damages() == [0, 0, 0, 0, 0, 0]
  skip_to(edit game, 10)
  expect game.damages() == [1, 1, 0, 1, 0, 1]
  skip_to(edit game, 19)
  expect game.damages() == [3, 3, 1, 3, 1, 3]
}

test "nothing can be done after the thirtieth month" {
  var game = Game(0)
  skip_to(edit game, 30)
  expect not game.is_over
  game.play(:end_month)
  expect game.is_over and game.refusal(:dig_up(0)) == :game_over
}

// Seed 0 brings Farid, Tomas, Ravi and Devi in January, and Ravi, Leela, Mina and Tomas next.
test "a bunch is sold just once, when it's ripe and tasted, to someone who is waiting" {
  var game = Game(0)
  expect game.refusal(:taste(1)) == :unripe
  expect game.refusal(:sell(0, :farid)) == :untasted
  game.play(:taste(0))
  expect game.refusal(:taste(0)) == :tasted
  expect game.refusal(:sell(0, :mina)) == :no_customer
  game.play(:sell(0, :farid))
  expect game.coins == 6 and game.plant_in(0)?.stage == :resting
  expect game.refusal(:sell(0, :ravi)) == :unripe
}

test "a customer buys one bunch a month" {
  var game = Game(0)
  game.play(:taste(0))
  game.play(:sell(0, :ravi))
  game.play(:end_month)
  for bed in [1, 3] { game.play(:taste(bed)) }
  game.play(:sell(1, :ravi))
  expect game.refusal(:sell(3, :ravi)) == :no_customer
  expect game.refusal(:sell(3, :mina)) is none
}

test "a cross takes two watered plants, and there's one a month" {
  var game = Game(0)
  expect game.refusal(:cross(0, 0)) == :same_plant
  expect game.refusal(:cross(0, 2)) == :thirsty
  game.play(:cross(0, 1))
  expect game.tray.map(id => game.variety(id).genome.size) == [3, 3, 3]
  expect game.refusal(:cross(1, 3)) == :crossed
  skip_to(edit game, 3)
  expect game.tray == [4, 5, 6]
  game.play(:cross(1, 3))
  expect game.tray == [7, 8, 9]
  expect game.tray.map(id => game.variety(id).genome.size) == [4, 4, 4]
}

test "a seedling is planted once, and if it has three sets it spreads only by shoots" {
  var game = Game(0)
  game.play(:cross(0, 1))
  expect game.refusal(:plant_seedling(5, 0)) == :no_room
  game.play(:plant_seedling(5, 4))
  expect game.tray == [4, 6] and game.refusal(:plant_seedling(5, 5)) == :no_such_variety
  skip_to(edit game, 6)
  expect game.refusal(:cross(4, 0)) == :sterile and game.refusal(:cross(0, 4)) == :sterile
  expect game.refusal(:plant_shoot(4, 5)) is none
}

test "README.md's moves give a seedless bunch in April, in any new game" (seed: u32) {
  moves: List<Move> = [:cross(0, 1), :plant_seedling(each(4, 5, 6), 4), :water(4)]
  game = game_after(moves, month: 4, seed: seed)
  expect game.refusal(:taste(4)) is none and game.variety_in(4)?.fruit().seeds == 0
}

test "the forager sells only wild ancestors" {
  var game = Game(0)
  game.play(:cross(0, 1))
  game.play(:dig_up(2))
  expect game.refusal(:buy_ancestor(1, 4)) == :too_few_coins
  game.earn(260)
  expect game.refusal(:buy_ancestor(4, 4)) == :no_such_variety
  expect game.refusal(:buy_ancestor(1, 6)) == :no_room
  game.play(:buy_ancestor(1, 4))
  expect game.genome_in(4) == some([:stone, :moss]) and game.coins == 10
}

test "the forager doesn't sell an ancestor that's still growing" {
  var game = Game(0)
  game.earn(500)
  expect game.refusal(:buy_ancestor(0, 5)) is not none
  play_all(edit game, [:plant_shoot(0, 4), :dig_up(0)])
  expect game.refusal(:buy_ancestor(0, 5)) is not none
  play_all(edit game, [:dig_up(4), :buy_ancestor(0, 5)])
  expect game.refusal(:buy_ancestor(0, 4)) is not none
}

test "no run of moves makes the game panic" (seed: u32, moves: List<Move>) {
  var game = Game(seed)
  for move in moves {
    if game.refusal(move) is none { game.play(move) }
  }
}

test "a game may be set in any of the valleys" {
  expect List.filled_by(8, seed => Game(u32(seed)).valley()) == Valley.all
}

test "the customers differ from game to game and from month to month" {
  var queues = Set<List<Customer>>()
  for seed in 0..4 {
    var game = Game(u32(seed))
    for month in 1..=30 {
      skip_to(edit game, month)
      queues.add(game.customers())
    }
  }

  // There are 1,680 possible queues, so about four of these 120 would repeat by chance.
  expect queues.size >= 110
}

fn Game.allowed_moves(self) -> List<Move> {
  var moves: List<Move> = [:end_month]
  for bed in every_bed {
    moves += [Move.water(bed), :taste(bed), :deliver(bed), :clear(bed), :buy_ancestor(bed % 4, bed)]
    moves += @customers().map(customer => Move.sell(bed, customer))
    moves += @tray.map(id => Move.plant_seedling(id, bed))
    moves += every_bed.flat_map(other => [Move.cross(bed, other), :plant_shoot(bed, other)])

    // Digging at every chance would soon leave the garden bare.
    if @empty_bed() is none { moves.push(:dig_up(bed)) }
  }

  moves.filter(move => @refusal(move) is none)
}

// Generated moves are mostly refused, so this picks among the allowed ones to reach the late game.
test "a whole game of random moves can be saved and read back after each one" {
  seed = each(0..4)
  var game = Game(u32(seed)), chance = random.new(seed)
  while not game.is_over {
    game.play(chance.choice(game.allowed_moves()) else panic("a month can always be ended"))
    expect json.decode<Game>(json.encode(game)) == game
  }

  expect game.sales.size > 0 and game.notebook.varieties.count(variety => variety.was_planted) > 4
}
