// When the end of the game would waste a bunch. app.stet claims that the page then asks first.
import ../customers { Customer }
import ../game { Game }
import ../market { bunches_at_stake, is_order_at_stake }
import ../moves { BedId, Move }
import ./changes { the_months_allowances_last_until_its_end }
import ./permission { is_ripe, is_waiting, is_wanted }
import ./tally { the_tally_is_true }
import ./trial { after }

pub proof fn a_bunch_is_at_stake_just_when_it_has_a_last_buyer(game: Game) {
  spec has_bunch = any bed: BedId {
    is_ripe(game, bed, is_tasted: true) or is_ripe(game, bed, is_tasted: false)
  }

  spec has_buyer = any customer: Customer { is_waiting(game, customer) }
  claim (bunches_at_stake(game) > 0)
    == (game.month == 30 and not game.is_over and has_bunch and has_buyer)
}

// With nothing at stake, no move ends the game while a sale could be made, even after a tasting.
pub proof fn no_sale_is_lost_unnoticed(game: Game, move: Move, bed: BedId, customer: Customer) {
  require bunches_at_stake(game) == 0
  require after(game, move) is some(ended) and ended.is_over

  spec tasted = after(game, :taste(bed)) else game
  claim after(tasted, :sell(bed, customer)) is none

  the_months_allowances_last_until_its_end(game, move)
  a_bunch_is_at_stake_just_when_it_has_a_last_buyer(game)
}

pub proof fn the_order_is_at_stake_just_when_it_would_take_a_bunch(game: Game) {
  spec has_bunch = any bed: BedId {
    (is_ripe(game, bed, is_tasted: true) or is_ripe(game, bed, is_tasted: false))
      and is_wanted(game, bed)
  }

  claim is_order_at_stake(game) == (game.month == 30 and not game.is_over and has_bunch)

  the_tally_is_true(game, :wedding)
}

// Nor, unless the order is at stake, does it end while a delivery could be made.
pub proof fn no_delivery_is_lost_unnoticed(game: Game, move: Move, bed: BedId) {
  require not is_order_at_stake(game)
  require after(game, move) is some(ended) and ended.is_over

  spec tasted = after(game, :taste(bed)) else game
  claim after(tasted, :deliver(bed)) is none

  the_months_allowances_last_until_its_end(game, move)
}
