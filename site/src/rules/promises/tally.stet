// Which feast a month belongs to, and how far its order has been filled.
import ../feasts { Feast }
import ../game { Game }

pub spec fn feast_of(month: Int) -> Feast? {
  match month {
    2..=9 => :birthday
    10..=18 => :festival
    19..=30 => :wedding
    else => none
  }
}

pub spec fn hands_delivered(game: Game, feast: Feast) -> Int {
  game.deliveries.filter(it => feast_of(it.month) == feast).sum(it => Int(it.hands))
}

pub spec fn is_filled(game: Game, feast: Feast) -> Bool {
  hands_delivered(game, feast) >= if feast == :wedding { 18 } else { 12 }
}

// The card and the ending go by these two functions.
pub proof fn the_tally_is_true(game: Game, feast: Feast) {
  claim feast.hands_from(game.deliveries) == hands_delivered(game, feast)
  claim game.has_filled(feast) == is_filled(game, feast)
}
