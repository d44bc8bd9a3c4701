// How a plant comes to be in a bed, and how it leaves.
import ../game { Game }
import ../moves { BedId, Move }
import ../notebook { VarietyId }
import ./trial { after }

// A seedling has the same sets in its bed as it had in the tray.
pub proof fn a_seedling_is_planted_as_it_is(before: Game, id: VarietyId, to: BedId) {
  claim if after(before, :plant_seedling(id, to)) is some(game) {
    before.tray.has(id) and game.genome_in(to) == before.variety(id).genome
  }
}

// A side shoot has its parent's sets, in the same order, and the blight that its parent has.
pub proof fn a_side_shoot_is_a_copy(before: Game, from: BedId, to: BedId) {
  claim if after(before, :plant_shoot(from, to)) is some(game) {
    game.genome_in(to) is not none
      and game.genome_in(to) == before.genome_in(from)
      and game.genome_in(from) == before.genome_in(from)
      and game.plant_in(to)?.damage == before.plant_in(from)?.damage
  }
}

// Neither blight, drought nor a planting takes a plant away or changes its genes. Only digging
// does.
pub proof fn a_plant_stays_until_it_is_dug_up(before: Game, move: Move, bed: BedId) {
  require before.genome_in(bed) is not none and move != :dig_up(bed)
  claim if after(before, move) is some(game) { game.genome_in(bed) == before.genome_in(bed) }
}
