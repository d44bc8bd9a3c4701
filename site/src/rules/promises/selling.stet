// What a sale pays.
import ../customers { Customer }
import ../fruit { Fruit, fruit_of }
import ../game { Game }
import ../moves { BedId }
import ./trial { after }

fn harvest(game: Game, bed: BedId) -> (Fruit, Int)? {
  (fruit_of(try game.genome_in(bed)), (try game.plant_in(bed)).hands())
}

fn earnings(game: Game, bed: BedId, customer: Customer) -> Int? {
  (try after(game, :sell(bed, customer))).coins - game.coins
}

// A customer pays the same for any two bunches of one size that have the same sweetness, starch
// and seeds, whatever plants bore them, even in different games.
pub proof fn pedigree_earns_nothing(
  one: Game,
  one_bed: BedId,
  other: Game,
  other_bed: BedId,
  customer: Customer,
) {
  require harvest(one, one_bed) == harvest(other, other_bed)
  claim if earnings(one, one_bed, customer) is some(paid)
      and earnings(other, other_bed, customer) is some(other_paid) {
    paid == other_paid and paid > 0
  }
}
