// Leela's advice can be trusted.
import ../advice { Advice, ParentKind, advise }
import ../blight { Blight }
import ../game { Game }
import ../genetics { Genome }
import ../moves { BedId }
import ./sickness { is_exposed }

pub proof fn her_advice_is_sound(game: Game) { claim is_sound(game, advise(game)) }

pub spec fn is_sound(game: Game, advice: Advice) -> Bool {
  game.month + months_to_a_harvest(advice) <= 30 and match advice {
    :sell_first(has_seeds) => any bed: BedId { is_for_sale(game, bed, has_seeds) }
    :cross | :cross_next_month => has_every_parent_in_time(game)
    :cross_for_shields(grows_seedless) =>
      has_every_parent_in_time(game) and grows_seedless == has_a_seedless_plant(game)
    :plant_seedling => any id in game.tray { is_a_crop(game, game.variety(id).genome) }
    :plant_parent(id) => game.tray.has(id) and game.variety(id).genome.size != 3
    :buy_parent(kind) => game.month <= 21 and has_none_at_all(game, kind)
    :skip_the_forager => 22 <= game.month <= 25 and lacks_a_parent(game)
    :wind_down => game.month >= 26 and not can_still_cross(game)
    :farewell => game.is_over
    else => true
  }
}

// How soon a seedless bunch could be ripe, with the best of luck, if you do as she says.
spec fn months_to_a_harvest(advice: Advice) -> Int {
  match advice {
    :spread(_) => 2
    :plant_seedling | :cross | :cross_for_shields(_) => 3
    :cross_next_month | :buy_parent(_) => 4
    :plant_parent(_) => 5
    :skip_the_forager | :wind_down | :farewell => 0
    :taste_first | :sell_first(_) | :beware(_) | :water | :wait | :chat => 0
  }
}

spec fn is_for_sale(game: Game, bed: BedId, has_seeds: Bool) -> Bool {
  game.plant_in(bed) is some(plant)
    and plant.stage == :ripe
    and game.variety(plant.variety).is_tasted
    and (game.variety(plant.variety).genome.size != 3) == has_seeds
}

spec fn is_a_crop(game: Game, sets: Genome) -> Bool {
  sets.size == 3 and not is_exposed(sets, game.valley(), game.month)
}

pub spec fn has_a_seedless_plant(game: Game) -> Bool {
  any bed: BedId { game.genome_in(bed)?.size == 3 }
}

// A cross is left by month 27, which is the last that can bear fruit, and so are its parents.
spec fn can_still_cross(game: Game) -> Bool {
  (game.month < 27 or (game.month == 27 and not game.has_crossed))
    and has_every_parent_in_time(game)
}

spec fn has_every_parent_in_time(game: Game) -> Bool {
  has_one_in_time(game, :with_sets(2))
    and has_one_in_time(game, :with_sets(4))
    and every blight: Blight {
      if blight.arrives <= game.month {
        has_one_in_time(game, :with_shield(game.valley().shield(blight)))
      }
    }
}

// Whether a parent of this kind could be old enough to cross by month 27, if it's kept watered.
pub spec fn has_one_in_time(game: Game, kind: ParentKind) -> Bool {
  any bed: BedId {
    game.plant_in(bed) is some(plant)
      and is_of_kind(game.variety(plant.variety).genome, kind)
      and match plant.stage {
        :seedling => game.month <= 25
        :young => game.month <= 26
        :flowering | :ripe | :resting => game.month <= 27
      }
  }
}

spec fn lacks_a_parent(game: Game) -> Bool {
  has_none_at_all(game, :with_sets(2))
    or has_none_at_all(game, :with_sets(4))
    or any blight: Blight {
      blight.arrives <= game.month
        and has_none_at_all(game, :with_shield(game.valley().shield(blight)))
    }
}

spec fn has_none_at_all(game: Game, kind: ParentKind) -> Bool {
  has_none_in_the_tray(game, kind) and every bed: BedId {
    if game.genome_in(bed) is some(sets) { not is_of_kind(sets, kind) }
  }
}

pub spec fn has_none_in_the_tray(game: Game, kind: ParentKind) -> Bool {
  every id in game.tray { not is_of_kind(game.variety(id).genome, kind) }
}

spec fn is_of_kind(sets: Genome, kind: ParentKind) -> Bool {
  sets.size != 3 and match kind {
    :with_sets(count) => sets.size == count
    :with_shield(set) => sets.has(set)
  }
}
