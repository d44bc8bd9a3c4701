// How a plant comes to be in a bed, and how it leaves.
import ../game { Game }
import ../moves { BedId, Move }
import ../notebook { VarietyId }
import ./changes { a_move_changes_only_its_own_entry }
import ./trial { after, after_all }

// A seedling has the same sets in its bed as it had in the tray.
pub proof fn a_seedling_is_planted_as_it_is(before: Game, id: VarietyId, to: BedId) {
  claim if after(before, :plant_seedling(id, to)) is some(game) {
    before.tray.has(id) and game.genome_in(to) == before.variety(id).genome
  }
}

// A side shoot has its parent's sets, in the same order, and the blight that its parent has.
pub proof fn a_side_shoot_is_a_copy(before: Game, from: BedId, to: BedId) {
  claim if after(before, :plant_shoot(from, to)) is some(game) {
    game.genome_in(to) is not none
      and game.genome_in(to) == before.genome_in(from)
      and game.genome_in(from) == before.genome_in(from)
      and game.plant_in(to)?.damage == before.plant_in(from)?.damage
  }
}

// Neither blight, drought nor a planting takes a plant away or changes its genes. Only digging
// does.
pub proof fn a_plant_stays_until_it_is_dug_up(before: Game, move: Move, bed: BedId) {
  require before.genome_in(bed) is not none and move != :dig_up(bed)
  claim if after(before, move) is some(game) { game.genome_in(bed) == before.genome_in(bed) }
}

spec fn grows_in(game: Game, bed: BedId, id: VarietyId) -> Bool {
  game.beds[bed] is :planted(plant) and plant.variety == id
}

// A new plant goes into an empty bed. It's a seedling that has never been planted, a side shoot of
// a plant that's growing, or a seedy wild ancestor from the forager.
pub proof fn a_plant_arrives_in_one_of_three_ways(
  before: Game,
  move: Move,
  bed: BedId,
  id: VarietyId,
) {
  require not grows_in(before, bed, id)
  claim if after(before, move) is some(game) and grows_in(game, bed, id) {
    before.beds[bed] == :empty and match move {
      :plant_seedling(chosen, to) =>
        chosen == id and to == bed and not before.variety(id).was_planted
      :plant_shoot(from, to) => to == bed and grows_in(before, from, id)
      :buy_ancestor(chosen, to) => chosen == id and to == bed and before.variety(id).parents is none
      else => false
    }
  }
}

// Once a variety with three sets is growing, it gets into another bed only by a side shoot.
pub proof fn three_sets_spread_only_by_shoots(
  before: Game,
  move: Move,
  home: BedId,
  bed: BedId,
  id: VarietyId,
) {
  require grows_in(before, home, id) and before.variety(id).genome.size == 3
  require not grows_in(before, bed, id)
  claim if after(before, move) is some(game) and grows_in(game, bed, id) {
    move is :plant_shoot(from, to) and to == bed and grows_in(before, from, id)
  }
}

// Whatever is done in between, even digging it up, a seedling can't be planted a second time.
pub proof fn a_seedling_is_planted_only_once(
  before: Game,
  id: VarietyId,
  first: BedId,
  moves: [Move],
  second: BedId,
) {
  claim if after(before, :plant_seedling(id, first)) is some(game) {
    after(after_all(game, moves), :plant_seedling(id, second)) is none
  }

  if after(before, :plant_seedling(id, first)) is some(game) { stays_planted(game, moves, id) }
}

spec fn was_planted(game: Game, id: VarietyId) -> Bool {
  id < game.notebook.varieties.size and game.notebook.varieties[id].was_planted
}

proof fn stays_planted(game: Game, moves: [Move], id: VarietyId) {
  require was_planted(game, id)
  claim was_planted(after_all(game, moves), id)

  if moves.first() is some(move) {
    a_move_changes_only_its_own_entry(game, move, id)
    stays_planted(after(game, move) else game, moves[1..], id)
  }
}

// When the last plant of a seedless variety has been dug up, nothing brings that variety back.
pub proof fn a_lost_seedless_variety_stays_lost(game: Game, moves: [Move], id: VarietyId) {
  require was_planted(game, id) and game.variety(id).genome.size == 3
  require every bed: BedId { not grows_in(game, bed, id) }
  claim every bed: BedId { not grows_in(after_all(game, moves), bed, id) }

  if moves.first() is some(move) {
    a_move_changes_only_its_own_entry(game, move, id)
    next = after(game, move) else game
    prove every bed: BedId { not grows_in(next, bed, id) } by {
      a_plant_arrives_in_one_of_three_ways(game, move, bed, id)
    }

    a_lost_seedless_variety_stays_lost(next, moves[1..], id)
  }
}
