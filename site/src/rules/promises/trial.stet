// This folder has the game's rules, proved of `Game.play` for every game. None of its code runs.
import ../game { Game }
import ../moves { Move }

// Returns the game that a move leads to, or none if the move is refused.
pub fn after(before: Game, move: Move) -> Game? {
  var game = before
  game.play(move) catch _ { return none }
  game
}

// Returns the game that a run of moves leads to. Those that are refused are passed over.
pub spec fn after_all(before: Game, moves: [Move]) -> Game {
  move = moves.first() else return before
  after_all(after(before, move) else before, moves[1..])
}
