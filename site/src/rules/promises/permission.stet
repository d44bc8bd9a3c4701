// When a move is allowed. Most of the other promises would hold of a game that refused every move.
import ../customers { Customer }
import ../fruit { fruit_of }
import ../game { Game }
import ../moves { BedId, Move }
import ../notebook { VarietyId }
import ./tally { feast_of, is_filled, the_tally_is_true }
import ./trial { after }

pub spec fn is_thriving(game: Game, bed: BedId) -> Bool {
  game.beds[bed] is :planted(plant)
    and plant.stage is :flowering | :ripe | :resting
    and plant.water > 0
}

spec fn can_be_a_parent(game: Game, bed: BedId) -> Bool {
  is_thriving(game, bed) and game.genome_in(bed)?.size != 3
}

pub spec fn is_ripe(game: Game, bed: BedId, is_tasted: Bool) -> Bool {
  game.beds[bed] is :planted(plant)
    and plant.stage == :ripe
    and game.variety(plant.variety).is_tasted == is_tasted
}

pub spec fn is_waiting(game: Game, customer: Customer) -> Bool {
  game.customers().has(customer)
    and every sale in game.sales { sale.month != game.month or sale.customer != customer }
}

pub spec fn is_lost(game: Game, id: VarietyId) -> Bool {
  every bed in game.beds {
    if bed is :planted(plant) { plant.variety != id }
  }
}

// This month's order is unfilled, and its host gives five stars to the bed's fruit.
pub spec fn is_wanted(game: Game, bed: BedId) -> Bool {
  feast_of(game.month) is some(feast)
    and not is_filled(game, feast)
    and game.genome_in(bed) is some(sets)
    and game.order_for(feast).host.stars(fruit_of(sets)) == 5
}

spec fn is_allowed(game: Game, move: Move) -> Bool {
  match move {
    :water(bed) => game.beds[bed] is :planted(plant) and plant.water < 2 and game.cans > 0
    :taste(bed) => is_ripe(game, bed, is_tasted: false)
    :sell(bed, customer) => is_ripe(game, bed, is_tasted: true) and is_waiting(game, customer)
    :deliver(bed) => is_ripe(game, bed, is_tasted: true) and is_wanted(game, bed)
    :cross(mother, father) => can_be_a_parent(game, mother)
      and can_be_a_parent(game, father)
      and mother != father
      and not game.has_crossed
    :plant_seedling(id, to) => game.tray.has(id) and game.beds[to] == :empty
    :plant_shoot(from, to) => is_thriving(game, from)
      and game.plant_in(from)?.has_given_shoot == false
      and game.beds[to] == :empty
    :buy_ancestor(id, to) =>
      id < 4 and is_lost(game, id) and game.coins >= 250 and game.beds[to] == :empty
    :dig_up(bed) => game.beds[bed] is :planted(_)
    :clear(bed) => game.beds[bed] == :overgrown and game.coins >= 80
    :rename(id, _) => id < game.notebook.varieties.size
    :end_month => true
  }
}

pub proof fn a_move_is_accepted_just_when_it_is_allowed(game: Game, move: Move) {
  claim (after(game, move) is not none) == (not game.is_over and is_allowed(game, move))

  if feast_of(game.month) is some(feast) { the_tally_is_true(game, feast) }
}

// The page enables its buttons by `Game.refusal`.
pub proof fn a_refusal_is_foreseen(game: Game, move: Move) {
  claim (game.refusal(move) is none) == (after(game, move) is not none)
}
