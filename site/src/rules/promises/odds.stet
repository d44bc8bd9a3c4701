// A real cross has the odds that its forecast shows. forecast.tests checks that the dice are fair.
import ../blight { Blight, Valley }
import ../dice { nth_throw }
import ../forecast { likely_flavors, percent_resisting }
import ../game { Game }
import ../genetics { Genome, possible_children }
import ../moves { BedId }
import ../notebook { Variety }
import ./trial { after }

// The forecast counts 36 possible children, in six rows of six. Each seedling is one of them, and
// has two throws of its own, which pick the row and the column.
pub proof fn a_seedling_is_drawn_from_the_forecast(
  before: Game,
  mother: BedId,
  father: BedId,
  pot: Int,
) {
  require 0 <= pot < 3

  spec row = nth_throw(before.dice(), 2 * pot)
  spec column = nth_throw(before.dice(), 2 * pot + 1)
  claim if after(before, :cross(mother, father)) is some(game) {
    before.genome_in(mother) is some(hers)
      and before.genome_in(father) is some(his)
      and possible_children(hers, his).size == 36
      and game.variety(game.tray[pot]).genome == possible_children(hers, his)[6 * row + column]
  }
}

// If the forecast says 100%, every seedling resists, and if it says 0%, none does. Each seedling's
// flavor is first guessed to be one of those that the forecast marked.
pub proof fn a_sure_forecast_comes_true(
  before: Game,
  mother: BedId,
  father: BedId,
  pot: Int,
  blights: [Blight],
) {
  require 0 <= pot < 3
  claim if after(before, :cross(mother, father)) is some(game)
      and before.genome_in(mother) is some(hers)
      and before.genome_in(father) is some(his) {
    bears_out(game.variety(game.tray[pot]), possible_children(hers, his), before.valley(), blights)
  }

  a_seedling_is_drawn_from_the_forecast(before, mother, father, pot)
}

spec fn bears_out(
  seedling: Variety,
  forecast: [Genome],
  valley: Valley,
  blights: [Blight],
) -> Bool {
  resists = blights.all(blight => seedling.genome.has(valley.shield(blight)))
  percent_resisting(forecast, valley, blights) != (if resists { 0 } else { 100 })
    and likely_flavors(forecast).has(seedling.known_flavor())
}
