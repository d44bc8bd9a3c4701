// Leaf blight, and what resists it.
import ./calendar { Month }
import ./genetics { ChromosomeSet, Genome }

// Once a blight has arrived, it stays.
pub table Blight | label: Str     | arrives: Month {
  yellow         | "Yellow Spot"  | 10
  black          | "Black Streak" | 19
}

// Each game is set in one of these valleys, which the player isn't told. Just one set resists each
// blight. One of the two is in a two-set ancestor and the other in a four-set one, since a seedless
// plant has room for only one set from its two-set parent.
pub table Valley | against_yellow: ChromosomeSet | against_black: ChromosomeSet {
  river          | :moss                         | :clay
  ridge          | :stone                        | :lime
  marsh          | :lime                         | :stone
  forest         | :moss                         | :lime
  quarry         | :stone                        | :clay
  coast          | :reed                         | :stone
  terrace        | :lime                         | :moss
  spring         | :stone                        | :reed
}

pub fn Valley.shield(self, blight: Blight) -> ChromosomeSet {
  match blight {
    :yellow => @against_yellow
    :black => @against_black
  }
}

pub fn Valley.resists(self, genome: Genome, blight: Blight) -> Bool { genome.has(@shield(blight)) }

pub fn blights_in(month: Month) -> List<Blight> {
  Blight.all.filter(blight => blight.arrives <= month)
}

pub fn Valley.attacks(self, genome: Genome, month: Month) -> Bool {
  claim result == any blight: Blight { blight.arrives <= month and not genome.has(@shield(blight)) }

  Blight.all.any(blight => blight.arrives <= month and not @resists(genome, blight))
}

test "a blight attacks from the month that it arrives, unless a set resists it" {
  first_attack = each(
    ([ChromosomeSet.honey, :flour, :yam], 10),
    ([ChromosomeSet.honey, :flour, :clay], 10),
    ([ChromosomeSet.moss, :flour, :yam], 19),
    ([ChromosomeSet.moss, :flour, :clay], 31),
  )
  (genome, first_month) = first_attack
  for month in 1..=30 {
    expect Valley.river.attacks(genome, month) == (month >= first_month)
  }
}
