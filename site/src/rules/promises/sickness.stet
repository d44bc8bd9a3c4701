// Which plants blight strikes.
import ../blight { Valley, blights_in }
import ../game { Game }
import ../genetics { ChromosomeSet, Genome }
import ../moves { BedId, Move }
import ../plant { Plant }
import ./trial { after }

pub spec fn is_exposed(sets: Genome, valley: Valley, month: Int) -> Bool {
  (month >= 10 and not sets.has(valley.against_yellow))
    or (month >= 19 and not sets.has(valley.against_black))
}

// As a month begins, a plant gets a step sicker just when a blight has come that none of its sets
// resists. There are three steps.
pub proof fn blight_strikes_just_the_exposed(before: Game, bed: BedId) {
  require before.month < 30
  claim if after(before, :end_month) is some(game) and before.plant_in(bed) is some(plant) {
    game.plant_in(bed)?.damage
      == if is_exposed(before.variety(plant.variety).genome, before.valley(), before.month + 1) {
        min(plant.damage + 1, 3)
      } else {
        plant.damage
      }
  }
}

// The page marks a plant "Resists" or "Catches" by these two functions.
pub proof fn resisting_every_blight_means_being_spared(game: Game, sets: Genome) {
  claim blights_in(game.month).all(blight => game.valley().resists(sets, blight))
    == not is_exposed(sets, game.valley(), game.month)
}

spec fn have_the_same_sets(one: Genome, other: Genome) -> Bool {
  every set: ChromosomeSet { one.has(set) == other.has(set) }
}

// Two plants with the same sets, in any order, which are equally sick, are still so a month later.
pub proof fn copies_sicken_together(before: Game, one: BedId, other: BedId) {
  require before.genome_in(one) is some(sets)
    and before.genome_in(other) is some(other_sets)
    and have_the_same_sets(sets, other_sets)
  require before.plant_in(one)?.damage == before.plant_in(other)?.damage
  claim if after(before, :end_month) is some(game) {
    game.plant_in(one)?.damage == game.plant_in(other)?.damage
  }
}

pub proof fn nothing_cures_blight(before: Game, move: Move, bed: BedId) {
  claim if after(before, move) is some(game)
      and before.plant_in(bed) is some(was)
      and game.plant_in(bed) is some(now) {
    now.damage >= was.damage
  }
}

// Each step of blight shrinks a bunch, and nothing else about a plant affects its size.
pub proof fn only_blight_shrinks_a_bunch(one: Plant, other: Plant) {
  claim (one.hands() < other.hands()) == (one.damage > other.damage)
}
