// The games that tests share, and the ways to play them on. Beds are numbered from 0.
import ../rules/game { Game }
import ../rules/moves { BedId, Move }
import ../rules/notebook { VarietyId }

// Give this as a month to go on until the game is over.
pub const the_end = 31

pub fn play_all(edit game: Game, moves: [Move]) {
  for move in moves { game.play(move) }
}

// Lets time pass, with nothing done, until the start of the month.
pub fn skip_to(edit game: Game, month: Int) {
  while game.month < month and not game.is_over { game.play(:end_month) }
}

// Keeps beds 4 and 5 watered until the start of the month.
pub fn tend_until(edit game: Game, month: Int) {
  while game.month < month {
    for bed in [4, 5] {
      if game.refusal(:water(bed)) is none { game.play(:water(bed)) }
    }

    game.play(:end_month)
  }
}

// Makes the moves in a new game, and then skips to the month. Seed 0 is the valley where Moss
// resists Yellow Spot, and Clay resists Black Streak. Its first customers are Farid, Tomas, Ravi
// and Devi, and February's are Ravi, Leela, Mina and Tomas.
pub fn game_after(moves: [Move], month: Int = 1, seed: u32 = 0) -> Game {
  var game = Game(seed)
  play_all(edit game, moves)
  skip_to(edit game, month)
  game
}

// This ends Leela's first lesson.
pub const first_sale: List<Move> = [:taste(0), :sell(0, :farid)]

// These end in April, with a seedless child of Honey Finger and Elephant Horn ripe in bed 4.
pub const first_harvest: List<Move> = [
  :cross(0, 1), :plant_seedling(4, 4), :water(4), :end_month, :end_month, :end_month,
]

// It's month 4, and two seedless siblings are ripe in beds 4 and 5. With seed 0, they're Silk Tusk
// and Sunday Parrot.
pub fn two_untasted_bananas(seed: u32 = 0, father: BedId = 3, first: VarietyId = 4) -> Game {
  var game = Game(seed)
  game.play(:cross(0, father))
  for i in 0..2 { game.play(:plant_seedling(first + i, 4 + i)) }
  tend_until(edit game, 4)
  game
}

// The same, once both have been tasted.
pub fn two_new_bananas(seed: u32 = 0, father: BedId = 3, first: VarietyId = 4) -> Game {
  var game = two_untasted_bananas(seed: seed, father: father, first: first)
  for bed in [4, 5] { game.play(:taste(bed)) }
  game
}

// With seed 8, Ravi gives five stars to Royal Moon, though it isn't his birthday's recipe. It's
// ripe and tasted in beds 4 and 5 from month 6 on.
pub fn birthday_game(month: Int) -> Game {
  copied: List<Move> = [:taste(4), :plant_shoot(4, 5), :end_month, :water(5), :end_month]
  game_after(first_harvest + copied, month: month, seed: 8)
}

table wedding_moves_in(month: Int) -> List<Move> {
  19   => [:cross(1, 3), :plant_seedling(6, 4)]
  20   => [:water(4), :cross(2, 1), :dig_up(0), :plant_seedling(7, 0)]
  22   => [:cross(2, 4), :plant_seedling(12, 5)]
  24   => [:taste(0), :deliver(0), :taste(4)]
  25   => [:taste(5), :deliver(5)]
  27   => [:deliver(5)]
  else => []
}

// A game of seed 243, which breeds the wedding's recipe for Tomas, as it is at the start of the
// month. Nothing is done in the month that's skipped.
pub fn wedding_game(month: Int, skipping: Int = 0) -> Game {
  var game = Game(243)
  while game.month < month {
    if game.month != skipping { play_all(edit game, wedding_moves_in(game.month)) }

    for bed in [0, 5] {
      if game.month >= 22 and game.refusal(:water(bed)) is none { game.play(:water(bed)) }
    }

    game.play(:end_month)
  }

  game
}
