// What a delivery pays, and when a prize is won. permission.stet says which bunches are taken.
import ../feasts { Delivery, Feast }
import ../game { Game }
import ../market { delivery_offer }
import ../moves { BedId, Move }
import ../plant { Plant }
import ./permission { is_ripe }
import ./tally { feast_of, hands_delivered, is_filled, the_tally_is_true }
import ./trial { after, after_all }

spec fn prize_of(feast: Feast) -> Int {
  match feast {
    :birthday => 50
    :festival => 100
    :wedding => 200
  }
}

// A delivery pays the host's price for the whole bunch, and the prize too if it fills the order.
pub proof fn a_delivery_pays_the_usual_price(before: Game, bed: BedId, plant: Plant, feast: Feast) {
  require before.plant_in(bed) == plant and feast_of(before.month) == feast

  spec hands = plant.hands()
  spec coins = before.order_for(feast).host.price(before.variety(plant.variety).fruit(), hands)
  claim if after(before, :deliver(bed)) is some(game) {
    coins == 10 * hands
      and game.coins
        == before.coins + coins + (if is_filled(game, feast) { prize_of(feast) } else { 0 })
      and hands_delivered(game, feast) == hands_delivered(before, feast) + hands
      and game.deliveries
        == before.deliveries
          + [Delivery { month: before.month, variety: plant.variety, hands, coins }]
      and game.sales == before.sales
  }

  if after(before, :deliver(bed)) is some(game) { the_tally_is_true(game, feast) }
}

// What a move pays in one feast's months, beyond the ten coins a hand that a delivered bunch earns.
spec fn bonus_for(before: Game, move: Move, feast: Feast) -> Int {
  if move is :deliver(bed)
      and feast_of(before.month) == feast
      and before.plant_in(bed) is some(plant)
      and after(before, move) is some(game) {
    game.coins - before.coins - 10 * plant.hands()
  } else {
    0
  }
}

spec fn bonuses_for(game: Game, moves: [Move], feast: Feast) -> Int {
  move = moves.first() else return 0
  bonus_for(game, move, feast) + bonuses_for(after(game, move) else game, moves[1..], feast)
}

spec fn prize_due(game: Game, feast: Feast) -> Int {
  if is_filled(game, feast) { prize_of(feast) } else { 0 }
}

// Whatever moves are made, the prize is paid once if they fill the order, and otherwise not at all.
pub proof fn a_prize_is_paid_once(game: Game, moves: [Move], feast: Feast) {
  claim bonuses_for(game, moves, feast)
    == prize_due(after_all(game, moves), feast) - prize_due(game, feast)

  if moves.first() is some(move) {
    one_move_pays_what_falls_due(game, move, feast)
    a_prize_is_paid_once(after(game, move) else game, moves[1..], feast)
  }
}

proof fn one_move_pays_what_falls_due(game: Game, move: Move, feast: Feast) {
  claim bonus_for(game, move, feast)
    == prize_due(after(game, move) else game, feast) - prize_due(game, feast)

  only_its_own_months_count(game, move, feast)
  the_tally_is_true(game, feast)
  if move is :deliver(bed) and game.plant_in(bed) is some(plant) and feast_of(game.month) == feast {
    a_delivery_pays_the_usual_price(game, bed, plant, feast)
  }
}

// An order's hands change only by a delivery in its own months.
pub proof fn only_its_own_months_count(before: Game, move: Move, feast: Feast) {
  claim if after(before, move) is some(game) {
    hands_delivered(game, feast) == hands_delivered(before, feast)
      or (move is :deliver(_) and feast_of(before.month) == feast)
  }
}

// There's an offer just when the delivery would be accepted, and it's for what the bunch would
// earn.
pub proof fn a_delivery_offer_is_honored(before: Game, bed: BedId) {
  claim delivery_offer(before, bed)?.coins == after(before, :deliver(bed))?.deliveries.last()?.coins
}

spec fn takes_the_bunch(move: Move, bed: BedId) -> Bool {
  move is :sell(from, _) | :deliver(from) and from == bed
}

// Once a bed's bunch is sold or delivered, it has none to sell or deliver for the rest of the
// month.
pub proof fn a_bunch_goes_only_once(
  before: Game,
  bed: BedId,
  first: Move,
  moves: [Move],
  second: Move,
) {
  require takes_the_bunch(first, bed) and takes_the_bunch(second, bed)
  require every move in moves { move != :end_month }
  claim if after(before, first) is some(game) { after(after_all(game, moves), second) is none }

  if after(before, first) is some(game) { stays_unripe(game, moves, bed) }
}

proof fn stays_unripe(game: Game, moves: [Move], bed: BedId) {
  require game.plant_in(bed)?.stage != :ripe
  require every move in moves { move != :end_month }
  claim after_all(game, moves).plant_in(bed)?.stage != :ripe

  if moves.first() is some(move) { stays_unripe(after(game, move) else game, moves[1..], bed) }
}

// A host gives the same answer to any two ripe, tasted bunches with the same sweetness, starch and
// seeds, whatever plants bore them, even in different games.
pub proof fn a_host_judges_only_the_fruit(
  one: Game,
  one_bed: BedId,
  other: Game,
  other_bed: BedId,
) {
  require one.open_order() is some(order) and other.open_order()?.host == order.host
  require is_ripe(one, one_bed, is_tasted: true) and is_ripe(other, other_bed, is_tasted: true)
  require one.variety_in(one_bed)?.fruit() == other.variety_in(other_bed)?.fruit()
  claim one.refusal(:deliver(one_bed)) == other.refusal(:deliver(other_bed))
}
