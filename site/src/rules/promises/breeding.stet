// Which plants can breed, and what their seedlings inherit.
import ../game { Game }
import ../genetics { is_child_of }
import ../moves { BedId }
import ./permission { is_thriving }
import ./trial { after }

// A cross fills the tray with three seedlings, each with half the sets of each chosen plant.
pub proof fn a_seedling_has_half_of_each_parent(before: Game, mother: BedId, father: BedId) {
  claim if after(before, :cross(mother, father)) is some(game) {
    game.tray.size == 3
      and before.genome_in(mother) is some(mothers_sets)
      and before.genome_in(father) is some(fathers_sets)
      and every id in game.tray {
        is_child_of(game.variety(id).genome, mothers_sets, fathers_sets)
      }
  }
}

// The notebook names the chosen plants as its parents, and it has yet to be planted or tasted.
pub proof fn a_seedling_is_written_down_truly(before: Game, mother: BedId, father: BedId) {
  claim if after(before, :cross(mother, father)) is some(game) {
    every id in game.tray {
      game.variety(id).parents?.mother == before.plant_in(mother)?.variety
        and game.variety(id).parents?.father == before.plant_in(father)?.variety
        and not game.variety(id).was_planted
        and not game.variety(id).is_tasted
    }
  }
}

// Two grown plants with water can always make the month's cross, unless one has three sets.
pub proof fn only_three_sets_stop_a_cross(game: Game, mother: BedId, father: BedId) {
  require not game.is_over and not game.has_crossed and mother != father
  require is_thriving(game, mother) and is_thriving(game, father)
  claim (after(game, :cross(mother, father)) is none)
    == (game.genome_in(mother)?.size == 3 or game.genome_in(father)?.size == 3)
}

// Every wild variety is seedy, so a seedless one has to be bred.
pub proof fn a_wild_banana_has_seeds(game: Game) {
  claim every variety in game.notebook.varieties {
    if variety.parents is none { variety.fruit().seeds > 0 }
  }
}

// A variety with seedless fruit is nobody's parent.
pub proof fn a_seedless_variety_ends_its_line(game: Game) {
  claim every variety in game.notebook.varieties {
    if variety.parents is some(parents) {
      game.variety(parents.mother).fruit().seeds > 0
        and game.variety(parents.father).fruit().seeds > 0
    }
  }
}
