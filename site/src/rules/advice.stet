// Leela, who keeps the tea stall next door, suggests what to do next.
import ./blight { Blight, blights_in, rumor_in }
import ./calendar { last_month }
import ./game { Game }
import ./genetics { ChromosomeSet, Genome, is_fertile }
import ./market { best_price }
import ./moves { BedId, every_bed }
import ./notebook { VarietyId }
import ./plant { Stage }
import ./promises/advising { has_a_seedless_plant, has_one_in_time, is_sound }

const last_month_to_sow = last_month - Stage.seedling.months_to_fruit

// After this, a parent from the tray couldn't have a child in fruit.
const last_month_for_a_new_parent = last_month_to_sow - 2

// After this, it takes unusual luck to earn the forager's fee back.
const last_month_for_the_forager = 21

pub type Advice =
  | taste_first
  | sell_first(has_seeds: Bool)
  | cross
  | cross_next_month
  | find_a_parent(sets: Int)
  | plant_seedling
  | plant_parent(VarietyId)
  | breed_resistance
  | cross_for_shields
  | recover(ChromosomeSet)
  | skip_the_forager
  | beware(Blight)
  | water
  | wait
  | spread(VarietyId)
  | wind_down
  | farewell
  | chat

pub fn advise(game: Game) -> Advice {
  if game.is_over { return :farewell }
  if game.month > last_month_to_sow { return :wind_down }
  if first_lesson(game) is some(lesson) { return lesson }

  crops = every_bed
    .filter_map(bed => game.plant_in(bed))
    .filter(plant => is_good_crop(game, game.variety(plant.variety).genome))
  if crops.is_empty() { return toward_a_crop(game) }
  if rumor_in(game.month) is some(blight) { return :beware(blight) }
  if game.cans > 0 and crops.any(crop => crop.is_thirsty()) { return :water }
  grown = crops.first_where(crop => crop.stage.is_grown) else return :wait
  if crops.size < 3 { :spread(grown.variety) } else { :chat }
}

fn is_good_crop(game: Game, genome: Genome) -> Bool {
  not is_fertile(genome) and not game.valley().attacks(genome, game.month)
}

fn first_lesson(game: Game) -> Advice? {
  claim if result is some(lesson) { is_sound(game, lesson) }

  if not game.sales.is_empty() { return none }
  for customer in game.customers() {
    offer = best_price(game, customer) else continue
    genome = game.genome_in(offer.bed) else panic("an offer is for a plant's bunch")
    return :sell_first(is_fertile(genome))
  }

  if every_bed.any(bed => game.refusal(:taste(bed)) is none) { :taste_first } else { none }
}

fn toward_a_crop(game: Game) -> Advice {
  proved require game.month <= last_month_to_sow
  claim is_sound(game, result)

  if game.tray.any(id => is_good_crop(game, game.variety(id).genome)) { return :plant_seedling }

  for blight in blights_in(game.month) {
    shield = game.valley().shield(blight)
    if not has_parent_with_shield(game, shield) {
      return instead_of_buying(game, parent => parent.has(shield)) else :recover(shield)
    }
  }

  for sets in [2, 4] {
    if not has_parent_with_sets(game, sets) {
      return instead_of_buying(game, parent => parent.size == sets) else :find_a_parent(sets)
    }
  }

  if game.has_crossed {
    return if game.month < last_month_to_sow { :cross_next_month } else { :wind_down }
  }

  if blights_in(game.month).is_empty() { return :cross }
  if grows_seedless(game) { :breed_resistance } else { :cross_for_shields }
}

fn has_parent_with_shield(game: Game, shield: ChromosomeSet) -> Bool {
  claim result == has_one_in_time(game, :recover(shield))

  every_bed.any(bed => parent_in(game, bed) is some(parent) and parent.has(shield))
}

fn has_parent_with_sets(game: Game, sets: Int) -> Bool {
  claim if sets != 3 { result == has_one_in_time(game, :find_a_parent(sets)) }

  every_bed.any(bed => parent_in(game, bed)?.size == sets)
}

// She counts on a parent only if it could be old enough for the last cross that can bear fruit.
fn parent_in(game: Game, bed: BedId) -> Genome? {
  plant = try game.plant_in(bed)
  genome = game.variety(plant.variety).genome
  is_in_time = game.month + months_until_grown(plant.stage) <= last_month_to_sow
  if is_fertile(genome) and is_in_time { genome } else { none }
}

fn months_until_grown(stage: Stage) -> Int {
  if stage.is_grown { 0 } else { stage.months_to_fruit - Stage.flowering.months_to_fruit }
}

fn grows_seedless(game: Game) -> Bool {
  claim result == has_a_seedless_plant(game)

  every_bed.any(bed => game.genome_in(bed) is some(genome) and not is_fertile(genome))
}

// Returns none if the forager is the best way to get the parent that's missing.
fn instead_of_buying(game: Game, would_do: fn(Genome) -> Bool) -> Advice? {
  spec has_none = every id in game.tray {
    not (is_fertile(game.variety(id).genome) and would_do(game.variety(id).genome))
  }

  claim match result {
    none => has_none and game.month <= 21
    some(:skip_the_forager) => has_none and 22 <= game.month <= 25
    some(:wind_down) => game.month >= 26
    some(advice) => is_sound(game, advice)
  }

  if game.month > last_month_for_a_new_parent { return :wind_down }
  for id in game.tray {
    genome = game.variety(id).genome
    if is_fertile(genome) and would_do(genome) { return :plant_parent(id) }
  }

  if game.month > last_month_for_the_forager { :skip_the_forager } else { none }
}
