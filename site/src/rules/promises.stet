// The brief's rules, proved of `Game.play` for every game. None of this code runs.
import ./customers { Customer }
import ./fruit { Fruit, fruit_of }
import ./game { Game }
import ./genetics { is_child_of }
import ./moves { BedId, Move }
import ./notebook { VarietyId }

fn after(before: Game, move: Move) -> Game? {
  var game = before
  game.play(move) catch _ { return none }
  game
}

// A cross fills the tray with three seedlings, each with half the sets of each chosen plant.
pub proof fn a_seedling_has_half_of_each_parent(before: Game, mother: BedId, father: BedId) {
  claim if after(before, :cross(mother, father)) is some(game) {
    game.tray.size == 3
      and before.genome_in(mother) is some(mothers_sets)
      and before.genome_in(father) is some(fathers_sets)
      and every id in game.tray {
        is_child_of(game.variety(id).genome, mothers_sets, fathers_sets)
      }
  }
}

fn is_thriving(game: Game, bed: BedId) -> Bool {
  game.plant_in(bed) is some(plant) and plant.stage.is_grown and plant.water > 0
}

// Two grown plants with water can always make the month's cross, unless one has three sets.
pub proof fn only_three_sets_stop_a_cross(game: Game, mother: BedId, father: BedId) {
  require not game.is_over and not game.has_crossed and mother != father
  require is_thriving(game, mother) and is_thriving(game, father)
  claim (after(game, :cross(mother, father)) is none)
    == (game.genome_in(mother)?.size == 3 or game.genome_in(father)?.size == 3)
}

// A seedling has the same sets in its bed as it had in the tray.
pub proof fn a_seedling_is_planted_as_it_is(before: Game, id: VarietyId, to: BedId) {
  claim if after(before, :plant_seedling(id, to)) is some(game) {
    before.tray.has(id) and game.genome_in(to) == before.variety(id).genome
  }
}

// Every wild variety is seedy, so a seedless one has to be bred.
pub proof fn a_wild_banana_has_seeds(game: Game) {
  claim every variety in game.notebook.varieties {
    if variety.parents is none { variety.fruit().seeds > 0 }
  }
}

// A variety with seedless fruit is nobody's parent.
pub proof fn a_seedless_variety_ends_its_line(game: Game) {
  claim every variety in game.notebook.varieties {
    if variety.parents is some(parents) {
      game.variety(parents.mother).fruit().seeds > 0
        and game.variety(parents.father).fruit().seeds > 0
    }
  }
}

// Neither blight, drought nor a planting takes a plant away or changes its genes. Only digging
// does.
pub proof fn a_plant_stays_until_it_is_dug_up(before: Game, move: Move, bed: BedId) {
  require before.genome_in(bed) is not none and move != :dig_up(bed)
  claim if after(before, move) is some(game) { game.genome_in(bed) == before.genome_in(bed) }
}

// A side shoot has its parent's sets, in the same order, and the blight that its parent has.
pub proof fn a_side_shoot_is_a_copy(before: Game, from: BedId, to: BedId) {
  claim if after(before, :plant_shoot(from, to)) is some(game) {
    game.genome_in(to) is not none
      and game.genome_in(to) == before.genome_in(from)
      and game.genome_in(from) == before.genome_in(from)
      and game.plant_in(to)?.damage == before.plant_in(from)?.damage
  }
}

// Two plants with the same sets, which are equally sick, are still equally sick a month later.
pub proof fn copies_sicken_together(before: Game, one: BedId, other: BedId) {
  require before.genome_in(one) == before.genome_in(other)
  require before.plant_in(one)?.damage == before.plant_in(other)?.damage
  claim if after(before, :end_month) is some(game) {
    game.plant_in(one)?.damage == game.plant_in(other)?.damage
  }
}

fn harvest(game: Game, bed: BedId) -> (Fruit, Int)? {
  (fruit_of(try game.genome_in(bed)), (try game.plant_in(bed)).hands())
}

fn earnings(game: Game, bed: BedId, customer: Customer) -> Int? {
  (try after(game, :sell(bed, customer))).coins - game.coins
}

// A customer pays the same for any two bunches of one size that have the same sweetness, starch
// and seeds, whatever plants bore them, even in different games.
pub proof fn pedigree_earns_nothing(
  one: Game,
  one_bed: BedId,
  other: Game,
  other_bed: BedId,
  customer: Customer,
) {
  require harvest(one, one_bed) == harvest(other, other_bed)
  claim if earnings(one, one_bed, customer) is some(paid)
      and earnings(other, other_bed, customer) is some(other_paid) {
    paid == other_paid and paid > 0
  }
}
