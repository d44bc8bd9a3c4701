// Which plants blight strikes.
import ../game { Game }
import ../moves { BedId }
import ./trial { after }

// Two plants with the same sets, which are equally sick, are still equally sick a month later.
pub proof fn copies_sicken_together(before: Game, one: BedId, other: BedId) {
  require before.genome_in(one) == before.genome_in(other)
  require before.plant_in(one)?.damage == before.plant_in(other)?.damage
  claim if after(before, :end_month) is some(game) {
    game.plant_in(one)?.damage == game.plant_in(other)?.damage
  }
}
