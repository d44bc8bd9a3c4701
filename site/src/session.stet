// The game in progress.
import widgets/toasts

import ./rules/game { Game }
import ./rules/moves { Move }

pub var game = Game(0)

// Returns false, having told the player why, if the move is refused.
pub fn play(move: Move) -> ignorable Bool {
  @game.play(move) catch refusal {
    toasts.show(refusal.reason, kind: :warning)
    return false
  }

  true
}
