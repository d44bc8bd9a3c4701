// The brief's rules, proved of `Game.play` for every game. None of this code runs.
import ./customers { Customer }
import ./fruit { Fruit, fruit_of }
import ./game { Game }
import ./moves { BedId, Move }

fn after(before: Game, move: Move) -> Game? {
  var game = before
  game.play(move) catch _ { return none }
  game
}

// A side shoot has its parent's sets, in the same order, and the blight that its parent has.
pub proof fn a_side_shoot_is_a_copy(before: Game, from: BedId, to: BedId) {
  claim if after(before, :plant_shoot(from, to)) is some(game) {
    game.genome_in(to) is not none
      and game.genome_in(to) == before.genome_in(from)
      and game.genome_in(from) == before.genome_in(from)
      and game.plant_in(to)?.damage == before.plant_in(from)?.damage
  }
}

// Two plants with the same sets, which are equally sick, are still equally sick a month later.
pub proof fn copies_sicken_together(before: Game, one: BedId, other: BedId) {
  require before.genome_in(one) == before.genome_in(other)
  require before.plant_in(one)?.damage == before.plant_in(other)?.damage
  claim if after(before, :end_month) is some(game) {
    game.plant_in(one)?.damage == game.plant_in(other)?.damage
  }
}

fn harvest(game: Game, bed: BedId) -> (Fruit, Int)? {
  (fruit_of(try game.genome_in(bed)), (try game.plant_in(bed)).hands())
}

fn earnings(game: Game, bed: BedId, customer: Customer) -> Int? {
  (try after(game, :sell(bed, customer))).coins - game.coins
}

// A customer pays the same for any two bunches of one size that have the same sweetness, starch
// and seeds, whatever plants bore them, even in different games.
pub proof fn pedigree_earns_nothing(
  one: Game,
  one_bed: BedId,
  other: Game,
  other_bed: BedId,
  customer: Customer,
) {
  require harvest(one, one_bed) == harvest(other, other_bed)
  claim if earnings(one, one_bed, customer) is some(paid)
      and earnings(other, other_bed, customer) is some(other_paid) {
    paid == other_paid and paid > 0
  }
}
