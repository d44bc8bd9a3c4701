// Leela's advice can be trusted.
import ../advice { Advice, advise }
import ../game { Game }
import ../genetics { Genome }
import ../moves { BedId }
import ./sickness { is_exposed }

spec fn is_a_crop(game: Game, sets: Genome) -> Bool {
  sets.size == 3 and not is_exposed(sets, game.valley(), game.month)
}

spec fn is_for_sale(game: Game, bed: BedId, has_seeds: Bool) -> Bool {
  game.plant_in(bed) is some(plant)
    and plant.stage == :ripe
    and game.variety(plant.variety).is_tasted
    and (game.variety(plant.variety).genome.size != 3) == has_seeds
}

// What she says of a bunch or a seedling is true of one that you have.
pub proof fn she_describes_what_you_have(game: Game) {
  claim match advise(game) {
    :sell_first => any bed: BedId { is_for_sale(game, bed, has_seeds: true) }
    :plant_seedling => any id in game.tray { is_a_crop(game, game.variety(id).genome) }
    :plant_parent(id) => game.tray.has(id) and game.variety(id).genome.size != 3
    else => true
  }
}

// How soon a seedless bunch could be ripe, with the best of luck, for a player who does as she
// says.
spec fn months_to_a_harvest(advice: Advice) -> Int {
  match advice {
    :spread(_) => 2
    :plant_seedling | :cross | :breed_resistance => 3
    :cross_next_month | :recover(_) | :find_a_parent(_) => 4
    :plant_parent(_) => 5
    :taste_first | :sell_first | :beware(_) | :water | :wait | :wind_down | :farewell | :chat => 0
  }
}

pub proof fn what_she_suggests_can_fruit_in_time(game: Game) {
  claim game.month + months_to_a_harvest(advise(game)) <= 30
}

// A bought ancestor can be crossed from next month until month 27, for three seedlings each time.
spec fn could_repay_the_forager(month: Int) -> Bool { (27 - month) * 3 * 60 > 250 }

spec fn would_do(sets: Genome, advice: Advice) -> Bool {
  match advice {
    :recover(set) => sets.size != 3 and sets.has(set)
    :find_a_parent(count) => sets.size == count
    else => false
  }
}

// She sends you for a parent only if you have none that would do, in a bed or in the tray, and the
// first bunches of its seedlings could repay the fee.
pub proof fn she_wastes_no_fee(game: Game) {
  require advise(game) is :recover(_) | :find_a_parent(_)
  claim could_repay_the_forager(game.month)
  claim every id in game.tray { not would_do(game.variety(id).genome, advise(game)) }
  claim every bed: BedId {
    if game.genome_in(bed) is some(sets) { not would_do(sets, advise(game)) }
  }
}

// The claims above would hold if she gave up at once.
pub proof fn she_does_not_give_up_early(game: Game) {
  claim if advise(game) == :wind_down { not could_repay_the_forager(game.month) }
}
