// One game of seed 243, which breeds the wedding's recipe for Tomas. Beds are numbered from 0.
import ./game { Game }
import ./moves { Move }

table moves_in(month: Int) -> List<Move> {
  19   => [:cross(1, 3), :plant_seedling(6, 4)]
  20   => [:water(4), :cross(2, 1), :dig_up(0), :plant_seedling(7, 0)]
  22   => [:cross(2, 4), :plant_seedling(12, 5)]
  24   => [:taste(0), :deliver(0), :taste(4)]
  25   => [:taste(5), :deliver(5)]
  27   => [:deliver(5)]
  else => []
}

// Returns the game as it is at the start of the month. Nothing is done in the month that's skipped.
pub fn wedding_game(month: Int, skipping: Int = 0) -> Game {
  var game = Game(243)
  while game.month < month {
    if game.month != skipping {
      for move in moves_in(game.month) { game.play(move) }
    }

    for bed in [0, 5] {
      if game.month >= 22 and game.refusal(:water(bed)) is none { game.play(:water(bed)) }
    }

    game.play(:end_month)
  }

  game
}
