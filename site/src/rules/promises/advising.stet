// Leela's advice can be trusted.
import ../advice { Advice, advise }
import ../blight { Blight }
import ../game { Game }
import ../genetics { Genome }
import ../moves { BedId }
import ./sickness { is_exposed }

pub proof fn her_advice_is_sound(game: Game) { claim is_sound(game, advise(game)) }

pub spec fn is_sound(game: Game, advice: Advice) -> Bool {
  game.month + months_to_a_harvest(advice) <= 30 and match advice {
    :sell_first(has_seeds) => any bed: BedId { is_for_sale(game, bed, has_seeds) }
    :cross | :cross_next_month => has_every_parent_in_time(game)
    :breed_resistance => has_every_parent_in_time(game) and has_a_seedless_plant(game)
    :cross_for_shields => has_every_parent_in_time(game) and not has_a_seedless_plant(game)
    :plant_seedling => any id in game.tray { is_a_crop(game, game.variety(id).genome) }
    :plant_parent(id) => game.tray.has(id) and game.variety(id).genome.size != 3
    :recover(_) | :find_a_parent(_) => game.month <= 21
      and could_repay_the_forager(game.month)
      and has_none_that_would_do(game, advice)
    :skip_the_forager => 22 <= game.month <= 25 and lacks_a_parent(game)
    // The rest would hold if she gave up at once.
    :wind_down => not could_repay_the_forager(game.month)
      and (game.month > 27
        or (game.month == 27 and game.has_crossed)
        or not has_every_parent_in_time(game))
    :farewell => game.is_over
    else => true
  }
}

// How soon a seedless bunch could be ripe, with the best of luck, if you do as she says.
spec fn months_to_a_harvest(advice: Advice) -> Int {
  match advice {
    :spread(_) => 2
    :plant_seedling | :cross | :breed_resistance | :cross_for_shields => 3
    :cross_next_month | :recover(_) | :find_a_parent(_) => 4
    :plant_parent(_) => 5
    :skip_the_forager | :wind_down | :farewell => 0
    :taste_first | :sell_first(_) | :beware(_) | :water | :wait | :chat => 0
  }
}

spec fn is_for_sale(game: Game, bed: BedId, has_seeds: Bool) -> Bool {
  game.plant_in(bed) is some(plant)
    and plant.stage == :ripe
    and game.variety(plant.variety).is_tasted
    and (game.variety(plant.variety).genome.size != 3) == has_seeds
}

spec fn is_a_crop(game: Game, sets: Genome) -> Bool {
  sets.size == 3 and not is_exposed(sets, game.valley(), game.month)
}

// A bought ancestor can be crossed from next month until month 27, for three seedlings each time.
// This counts the first bunch of each, at the top price.
spec fn could_repay_the_forager(month: Int) -> Bool { (27 - month) * 3 * 60 > 250 }

pub spec fn has_a_seedless_plant(game: Game) -> Bool {
  any bed: BedId { game.genome_in(bed)?.size == 3 }
}

spec fn has_every_parent_in_time(game: Game) -> Bool {
  has_one_in_time(game, :find_a_parent(2))
    and has_one_in_time(game, :find_a_parent(4))
    and every blight: Blight {
      if blight.arrives <= game.month {
        has_one_in_time(game, :recover(game.valley().shield(blight)))
      }
    }
}

// Whether a plant that would do could be old enough to cross by month 27, if it's kept watered.
pub spec fn has_one_in_time(game: Game, advice: Advice) -> Bool {
  any bed: BedId {
    game.plant_in(bed) is some(plant)
      and would_do(game.variety(plant.variety).genome, advice)
      and match plant.stage {
        :seedling => game.month <= 25
        :young => game.month <= 26
        :flowering | :ripe | :resting => game.month <= 27
      }
  }
}

spec fn lacks_a_parent(game: Game) -> Bool {
  has_none_that_would_do(game, :find_a_parent(2))
    or has_none_that_would_do(game, :find_a_parent(4))
    or any blight: Blight {
      blight.arrives <= game.month
        and has_none_that_would_do(game, :recover(game.valley().shield(blight)))
    }
}

spec fn has_none_that_would_do(game: Game, advice: Advice) -> Bool {
  every id in game.tray { not would_do(game.variety(id).genome, advice) } and every bed: BedId {
    if game.genome_in(bed) is some(sets) { not would_do(sets, advice) }
  }
}

spec fn would_do(sets: Genome, advice: Advice) -> Bool {
  match advice {
    :recover(set) => sets.size != 3 and sets.has(set)
    :find_a_parent(count) => sets.size == count
    else => false
  }
}
