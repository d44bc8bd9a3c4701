// What each move changes, and that it leaves all the rest alone. Each claim takes one part of the
// game and covers every move, so a move that's added later can't touch that part unnoticed.
import ../calendar { Month, weather_in }
import ../feasts { Feast }
import ../game { Bed, Game }
import ../moves { BedId, Move }
import ../notebook { Variety, VarietyId }
import ../plant { Plant }
import ./trial { after }

spec fn bed_after(before: Game, move: Move, bed: BedId) -> Bed {
  match before.beds[bed] {
    :overgrown => if move == :clear(bed) { :empty } else { :overgrown }
    :empty => match move {
      :plant_seedling(variety, to) if to == bed => :planted(Plant { variety, stage: :seedling })
      :buy_ancestor(variety, to) if to == bed => :planted(Plant { variety, stage: :young })
      :plant_shoot(from, to) if to == bed and before.beds[from] is :planted(parent) =>
        :planted(Plant { variety: parent.variety, stage: :young, damage: parent.damage })
      else => :empty
    }
    :planted(plant) => match move {
      :water(at) if at == bed => :planted(Plant { ..plant, water: 2 })
      :sell(from, _) | :deliver(from) if from == bed => :planted(Plant { ..plant, stage: :resting })
      :plant_shoot(from, _) if from == bed => :planted(Plant { ..plant, has_given_shoot: true })
      :dig_up(at) if at == bed => :empty
      else => :planted(plant)
    }
  }
}

pub proof fn a_move_changes_only_its_own_beds(before: Game, move: Move, bed: BedId) {
  require move != :end_month
  claim if after(before, move) is some(game) { game.beds[bed] == bed_after(before, move, bed) }
}

// In a month, a plant with water comes a month nearer to fruit, and a dry one stands still. What
// blight does to it is in sickness.stet.
pub proof fn a_month_grows_and_dries_each_plant(before: Game, bed: BedId) {
  claim if after(before, :end_month) is some(game) {
    if before.month < 30 and before.beds[bed] is :planted(was) {
      game.beds[bed] is :planted(now)
        and now.variety == was.variety
        and not now.has_given_shoot
        and has_grown_for_a_month(was, now)
        and now.water == water_after(before.month, was.water)
    } else {
      game.beds[bed] == before.beds[bed]
    }
  }
}

spec fn has_grown_for_a_month(was: Plant, now: Plant) -> Bool {
  if was.water == 0 { return now.stage == was.stage }
  match was.stage {
    :seedling => now.stage == :young
    :young | :resting => now.stage == :flowering
    :flowering | :ripe => now.stage == :ripe
  }
}

spec fn water_after(month: Month, drops: Int) -> Int {
  if month < 30 and weather_in(month + 1) == :rain { return 2 }
  if weather_in(month) == :hot { 0 } else { max(0, drops - 1) }
}

// Only the month's end turns the calendar, fills the barrel and allows another cross.
pub proof fn the_months_allowances_last_until_its_end(before: Game, move: Move) {
  spec is_new_month = move == :end_month and before.month < 30
  claim if after(before, move) is some(game) {
    game.is_over == (move == :end_month and before.month == 30)
      and if is_new_month {
        game.month == before.month + 1 and game.cans == 3 and not game.has_crossed
      } else {
        game.month == before.month
          and game.cans == before.cans - (if move is :water(_) { 1 } else { 0 })
          and game.has_crossed == (before.has_crossed or move is :cross(_, _))
      }
  }
}

// The valley, the customers, the orders and the dice all follow from the seed.
pub proof fn no_move_changes_the_luck(before: Game, move: Move) {
  claim if after(before, move) is some(game) {
    game.seed == before.seed
      and game.valley() == before.valley()
      and every feast: Feast { game.order_for(feast) == before.order_for(feast) }
      and (move == :end_month or game.customers() == before.customers())
  }
}

// What a sale adds is in selling.stet, and what a delivery adds is in delivering.stet.
pub proof fn only_clearing_and_the_forager_cost_money(before: Game, move: Move) {
  require move is not :sell(_, _) and move is not :deliver(_)

  spec cost = match move {
    :clear(_) => 80
    :buy_ancestor(_, _) => 250
    else => 0
  }

  claim if after(before, move) is some(game) {
    game.coins == before.coins - cost and game.sales == before.sales
  }
}

pub proof fn only_a_delivery_counts_toward_an_order(before: Game, move: Move) {
  require move is not :deliver(_)
  claim if after(before, move) is some(game) { game.deliveries == before.deliveries }
}

spec fn entry_after(entry: Variety, id: VarietyId, before: Game, move: Move) -> Variety {
  match move {
    :taste(bed) if before.plant_in(bed)?.variety == id => Variety { ..entry, is_tasted: true }
    :plant_seedling(planted, _) if planted == id => Variety { ..entry, was_planted: true }
    :rename(renamed, name) if renamed == id => Variety { ..entry, name }
    else => entry
  }
}

// An entry in the notebook keeps its sets and its parents for good.
pub proof fn a_move_changes_only_its_own_entry(before: Game, move: Move, id: VarietyId) {
  require id < before.notebook.varieties.size
  claim if after(before, move) is some(game) {
    game.variety(id) == entry_after(before.variety(id), id, before, move)
  }
}

// Only a cross makes new varieties, and they replace those in the tray.
pub proof fn only_a_cross_fills_the_tray(before: Game, move: Move) {
  spec known = before.notebook.varieties.size
  claim if after(before, move) is some(game) {
    game.notebook.varieties.size == known + (if move is :cross(_, _) { 3 } else { 0 })
      and match move {
        :cross(_, _) => game.tray == [known, known + 1, known + 2]
        :plant_seedling(planted, _) => game.tray == before.tray.filter(id => id != planted)
        else => game.tray == before.tray
      }
  }
}
