// Leaf blight, and what resists it.
import ./calendar { Month }
import ./genetics { ChromosomeSet, Genome }

// Once a blight has arrived, it stays.
pub table Blight | label: Str     | arrives: Month {
  yellow         | "Yellow Spot"  | 10
  black          | "Black Streak" | 19
}

// Each game is set in one of these valleys, which the player isn't told. Just one set resists each
// blight. One of the two is in a two-set ancestor and the other in a four-set one, since a seedless
// plant has room for only one set from its two-set parent.
pub table Valley | against_yellow: ChromosomeSet | against_black: ChromosomeSet {
  river          | :moss                         | :clay
  ridge          | :stone                        | :lime
  marsh          | :lime                         | :stone
  forest         | :moss                         | :lime
  quarry         | :stone                        | :clay
  coast          | :reed                         | :stone
  terrace        | :lime                         | :moss
  spring         | :stone                        | :reed
}

pub fn Valley.shield(self, blight: Blight) -> ChromosomeSet {
  match blight {
    :yellow => @against_yellow
    :black => @against_black
  }
}

pub fn Valley.resists(self, genome: Genome, blight: Blight) -> Bool { genome.has(@shield(blight)) }

pub fn blights_in(month: Month) -> List<Blight> {
  Blight.all.filter(blight => blight.arrives <= month)
}

// Word of a blight comes three months ahead of it.
pub fn rumor_in(month: Month) -> Blight? {
  Blight.all.first_where(blight => 1 <= blight.arrives - month <= 3)
}

pub fn Valley.attacks(self, genome: Genome, month: Month) -> Bool {
  claim result == any blight: Blight { blight.arrives <= month and not genome.has(@shield(blight)) }

  Blight.all.any(blight => blight.arrives <= month and not @resists(genome, blight))
}
