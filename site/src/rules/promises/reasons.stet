// Why a move is refused. The page shows the reason, and a player acts on it.
import ../game { Game }
import ../moves { BedId, Move, Refusal }
import ./permission { is_lost, is_ripe, is_waiting }
import ./tally { feast_of, is_filled }

spec fn is_bare(game: Game, bed: BedId) -> Bool { game.beds[bed] is not :planted(_) }

spec fn is_young(game: Game, bed: BedId) -> Bool {
  game.beds[bed] is :planted(plant) and plant.stage is :seedling | :young
}

spec fn cans_needed(game: Game, bed: BedId) -> Int {
  if game.beds[bed] is :planted(plant) and plant.water == 0 { 1 } else { 0 }
}

spec fn is_true_of(game: Game, move: Move, reason: Refusal) -> Bool {
  match (reason, move) {
    (:game_over, _) => game.is_over
    (:no_plant, :water(bed) | :taste(bed) | :sell(bed, _) | :plant_shoot(bed, _) | :dig_up(bed)) =>
      is_bare(game, bed)
    (:no_plant, :deliver(bed)) => is_bare(game, bed)
    (:no_plant, :cross(one, other)) => is_bare(game, one) or is_bare(game, other)
    (:no_room, :plant_seedling(_, to) | :plant_shoot(_, to) | :buy_ancestor(_, to)) =>
      game.beds[to] != :empty
    (:not_overgrown, :clear(bed)) => game.beds[bed] != :overgrown
    (:too_few_coins, :clear(_)) => game.coins < 80
    (:too_few_coins, :buy_ancestor(_, _)) => game.coins < 250
    (:no_cans, :water(_)) => game.cans == 0
    (:too_few_cans, :cross(one, other)) =>
      cans_needed(game, one) + cans_needed(game, other) > game.cans
    (:soaked, :water(bed)) => game.plant_in(bed)?.water == 2
    (:thirsty, :plant_shoot(from, _)) => cans_needed(game, from) > 0
    (:thirsty, :cross(one, other)) => cans_needed(game, one) + cans_needed(game, other) > 0
    (:too_young, :plant_shoot(from, _)) => is_young(game, from)
    (:too_young, :cross(one, other)) => is_young(game, one) or is_young(game, other)
    (:no_shoot_left, :plant_shoot(from, _)) => game.plant_in(from)?.has_given_shoot == true
    (:unripe, :taste(bed) | :sell(bed, _) | :deliver(bed)) =>
      game.beds[bed] is :planted(plant) and plant.stage != :ripe
    (:tasted, :taste(bed)) => is_ripe(game, bed, is_tasted: true)
    (:untasted, :sell(bed, _) | :deliver(bed)) => is_ripe(game, bed, is_tasted: false)
    (:no_customer, :sell(_, customer)) => not is_waiting(game, customer)
    (:no_order, :deliver(_)) => game.month == 1
    (:order_filled, :deliver(_)) => feast_of(game.month) is some(feast) and is_filled(game, feast)
    // These two mustn't tell of a fruit that hasn't been tasted.
    (:has_seeds, :deliver(bed)) =>
      is_ripe(game, bed, is_tasted: true) and game.genome_in(bed)?.size != 3
    (:wrong_flavor, :deliver(bed)) => is_ripe(game, bed, is_tasted: true)
      and feast_of(game.month) is some(feast)
      and game.variety_in(bed) is some(variety)
      and variety.fruit().flavor.distance_to(game.order_for(feast).host.wish()) > 1
    (:sterile, :cross(one, other)) =>
      game.genome_in(one)?.size == 3 or game.genome_in(other)?.size == 3
    (:same_plant, :cross(one, other)) => one == other
    (:crossed, :cross(_, _)) => game.has_crossed
    (:no_such_variety, :plant_seedling(id, _)) => not game.tray.has(id)
    (:no_such_variety, :buy_ancestor(id, _)) => id >= 4
    (:no_such_variety, :rename(id, _)) => id >= game.notebook.varieties.size
    (:not_lost, :buy_ancestor(id, _)) => not is_lost(game, id)
    else => false
  }
}

pub proof fn a_refusal_gives_a_true_reason(game: Game, move: Move) {
  claim if game.refusal(move) is some(reason) { is_true_of(game, move, reason) }
}

spec fn lacks_only_water(game: Game, bed: BedId) -> Bool {
  not is_bare(game, bed) and not is_young(game, bed) and game.genome_in(bed)?.size != 3
}

// A cross asks for water only if that's all it lacks, and the barrel has enough.
pub proof fn a_cross_wastes_no_can(game: Game, mother: BedId, father: BedId) {
  claim if game.refusal(:cross(mother, father)) == :thirsty {
    lacks_only_water(game, mother)
      and lacks_only_water(game, father)
      and mother != father
      and not game.has_crossed
      and not game.is_over
      and cans_needed(game, mother) + cans_needed(game, father) <= game.cans
  }
}
