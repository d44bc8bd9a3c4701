// Leela, who keeps the tea stall next door, suggests what to do next.
import ./blight { Blight, blights_in, rumor_in }
import ./calendar { last_month }
import ./game { Game }
import ./genetics { ChromosomeSet, Genome, is_fertile }
import ./market { best_price }
import ./moves { BedId, every_bed }
import ./notebook { VarietyId }
import ./plant { Stage }
import ./promises/advising { has_a_seedless_plant, has_none_in_the_tray, has_one_in_time, is_sound }

const last_month_to_sow = last_month - Stage.seedling.months_to_fruit

// After this, a parent from the tray couldn't have a child in fruit.
const last_month_for_a_new_parent = last_month_to_sow - 2

// After this, it takes unusual luck to earn the forager's fee back.
const last_month_for_the_forager = 21

// A crop needs a parent with two sets, one with four, and each blight's shield in some parent.
pub type ParentKind = with_sets(FertileSets) | with_shield(ChromosomeSet)
pub type FertileSets = Int where it == 2 or it == 4

pub type Advice =
  | taste_first
  | sell_first(has_seeds: Bool)
  | cross
  | cross_next_month
  | plant_seedling
  | plant_parent(VarietyId)
  | cross_for_shields(grows_seedless: Bool)
  | buy_parent(ParentKind)
  | skip_the_forager
  | beware(Blight)
  | water
  | wait
  | spread(VarietyId)
  | wind_down
  | farewell
  | chat

pub fn advise(game: Game) -> Advice {
  if game.is_over { return :farewell }
  if game.month > last_month_to_sow { return :wind_down }
  if first_lesson(game) is some(lesson) { return lesson }

  crops = every_bed
    .filter_map(bed => game.plant_in(bed))
    .filter(plant => is_good_crop(game, game.variety(plant.variety).genome))
  if crops.is_empty() { return toward_a_crop(game) }
  if rumor_in(game.month) is some(blight) { return :beware(blight) }
  if game.cans > 0 and crops.any(crop => crop.is_thirsty()) { return :water }
  grown = crops.first_where(crop => crop.stage.is_grown) else return :wait
  if crops.size < 3 { :spread(grown.variety) } else { :chat }
}

fn is_good_crop(game: Game, genome: Genome) -> Bool {
  not is_fertile(genome) and not game.valley().attacks(genome, game.month)
}

fn first_lesson(game: Game) -> Advice? {
  claim if result is some(lesson) { is_sound(game, lesson) }

  if not game.sales.is_empty() { return none }
  for customer in game.customers() {
    offer = best_price(game, customer) else continue
    genome = game.genome_in(offer.bed) else panic("an offer is for a plant's bunch")
    return :sell_first(is_fertile(genome))
  }

  if every_bed.any(bed => game.refusal(:taste(bed)) is none) { :taste_first } else { none }
}

fn toward_a_crop(game: Game) -> Advice {
  proved require game.month <= last_month_to_sow
  claim is_sound(game, result)

  if game.tray.any(id => is_good_crop(game, game.variety(id).genome)) { return :plant_seedling }

  if missing_parent(game) is some(kind) {
    return if game.month > last_month_for_a_new_parent {
      :wind_down
    } else {
      way_to_get(game, kind)
    }
  }

  if game.has_crossed {
    return if game.month < last_month_to_sow { :cross_next_month } else { :wind_down }
  }

  if blights_in(game.month).is_empty() { :cross } else { :cross_for_shields(grows_seedless(game)) }
}

fn missing_parent(game: Game) -> ParentKind? {
  for blight in blights_in(game.month) {
    kind = ParentKind.with_shield(game.valley().shield(blight))
    if not has_parent(game, kind) { return kind }
  }

  [ParentKind.with_sets(2), :with_sets(4)].first_where(kind => not has_parent(game, kind))
}

fn has_parent(game: Game, kind: ParentKind) -> Bool {
  claim result == has_one_in_time(game, kind)

  every_bed.any(bed => genome_in_time(game, bed) is some(genome) and kind.fits(genome))
}

fn ParentKind.fits(self, genome: Genome) -> Bool {
  match self {
    :with_sets(count) => genome.size == count
    :with_shield(shield) => is_fertile(genome) and genome.has(shield)
  }
}

// She counts on a plant only if it could be old enough for the last cross that can bear fruit.
fn genome_in_time(game: Game, bed: BedId) -> Genome? {
  plant = try game.plant_in(bed)
  is_in_time = game.month + months_until_grown(plant.stage) <= last_month_to_sow
  if is_in_time { game.variety(plant.variety).genome } else { none }
}

fn months_until_grown(stage: Stage) -> Int {
  if stage.is_grown { 0 } else { stage.months_to_fruit - Stage.flowering.months_to_fruit }
}

// A parent from the tray is free, so it comes before the forager.
fn way_to_get(game: Game, kind: ParentKind) -> Advice {
  proved require game.month <= last_month_for_a_new_parent
  claim match result {
    :buy_parent(bought) => bought == kind and has_none_in_the_tray(game, kind) and game.month <= 21
    :skip_the_forager => has_none_in_the_tray(game, kind) and 22 <= game.month <= 25
    else => result is :plant_parent(_) and is_sound(game, result)
  }

  for id in game.tray {
    if kind.fits(game.variety(id).genome) { return :plant_parent(id) }
  }

  if game.month > last_month_for_the_forager { :skip_the_forager } else { :buy_parent(kind) }
}

fn grows_seedless(game: Game) -> Bool {
  claim result == has_a_seedless_plant(game)

  every_bed.any(bed => game.genome_in(bed) is some(genome) and not is_fertile(genome))
}
