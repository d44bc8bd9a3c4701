// A simple gardener who plays whole games, for tests.
import ../rules/customers { Customer }
import ../rules/fruit { fruit_of }
import ../rules/game { Game }
import ../rules/genetics { Genome, is_fertile, possible_children }
import ../rules/market { best_price }
import ../rules/marks { mark_for }
import ../rules/moves { BedId, Move, every_bed }

// A gardener keeps the ancestors until there's a healthy seedless plant in this month or later.
pub table Plan         | keeps_parents_until: Int {
  never_crosses        | 0
  plants_only_clones   | 1
  expects_one_blight   | 10
  expects_both_blights | 19
  breeds_for_feasts    | 19
}

// Returns the game as it is at the start of the month. A test can give its own way to `sell`.
pub fn play_until(seed: u32, plan: Plan, month: Int, sell: fn(edit Game) = sell_by_price) -> Game {
  var game = Game(seed)
  while game.month < month and not game.is_over {
    for bed in every_bed {
      attempt(edit game, :taste(bed))
      if plan == :breeds_for_feasts { attempt(edit game, :deliver(bed)) }
    }

    sell(edit game)
    tend(edit game, plan)
    attempt(edit game, :end_month)
  }

  game
}

// The customer with the highest price to offer is served first.
pub fn sell_by_price(edit game: Game) {
  for customer in game.customers().sorted_by(one => -(best_price(game, one)?.coins else 0)) {
    if best_price(game, customer) is some(offer) { attempt(edit game, :sell(offer.bed, customer)) }
  }
}

fn tend(edit game: Game, plan: Plan) {
  for bed in every_bed { attempt(edit game, :clear(bed)) }
  if plan != :never_crosses and not has_healthy_crop(game) { breed(edit game) }
  order = if plan == :breeds_for_feasts { game.open_order() } else { none }
  if order is some(open) { breed_for(edit game, open.recipe) }

  keeps_parents =
    game.month < plan.keeps_parents_until or order is not none or not has_healthy_crop(game)
  for bed in beds_by_worth(game) {
    water_if_dry(edit game, bed)
    if game.month <= 28 { spread(edit game, bed, keeps_parents) }
  }

  for bed in beds_by_worth(game) { attempt(edit game, :water(bed)) }
}

// Crosses two marked parents if they can give the recipe, and otherwise breeds the missing one.
fn breed_for(edit game: Game, recipe: Genome) {
  marked = every_bed.filter(
    bed => game.genome_in(bed) is some(sets) and mark_for(sets, recipe) is not none
  )
  if marked.any(bed => game.genome_in(bed)?.size == 3) { return }
  small = marked.first_where(bed => game.genome_in(bed)?.size == 2) else return
  large = marked.first_where(bed => game.genome_in(bed)?.size == 4)
  (mother, father) = if large is some(bed) { (small, bed) } else { (BedId(1), BedId(3)) }
  water_and_cross(edit game, mother, father)
  id = game.tray.first_where(id => mark_for(game.variety(id).genome, recipe) is not none)
    else return
  bed = make_room(edit game, Int.max_value(), keeps_parents: true) else return
  attempt(edit game, :plant_seedling(id, bed))
}

// A move that's refused is passed over.
pub fn attempt(edit game: Game, move: Move) {
  game.play(move) catch _ {}
}

fn water_if_dry(edit game: Game, bed: BedId) {
  if game.plant_in(bed)?.water == 0 { attempt(edit game, :water(bed)) }
}

fn water_and_cross(edit game: Game, mother: BedId, father: BedId) {
  for bed in [mother, father] { water_if_dry(edit game, bed) }
  attempt(edit game, :cross(mother, father))
}

fn worth(game: Game, genome: Genome) -> Int {
  hands = if game.valley().attacks(genome, game.month) { 1 } else { 6 }
  Customer.all.sum(customer => customer.price(fruit_of(genome), hands))
}

fn bed_worth(game: Game, bed: BedId) -> Int { worth(game, game.genome_in(bed) else return 0) }

fn beds_by_worth(game: Game) -> List<BedId> { every_bed.sorted_by(bed => -bed_worth(game, bed)) }

fn has_healthy_crop(game: Game) -> Bool {
  every_bed
    .filter_map(bed => game.genome_in(bed))
    .any(genome => not is_fertile(genome) and not game.valley().attacks(genome, game.month))
}

// Empties the worst bed, if a plant of this worth would be much better there.
fn make_room(edit game: Game, new_worth: Int, keeps_parents: Bool) -> BedId? {
  spare = every_bed.filter(
    bed => game.beds[bed] != :overgrown
      and not (keeps_parents and game.genome_in(bed) is some(genome) and is_fertile(genome))
  )
  worst = try spare.min_by(bed => bed_worth(game, bed))
  if bed_worth(game, worst) * 2 > new_worth { return none }
  attempt(edit game, :dig_up(worst))
  worst
}

fn promise_of(game: Game, mother: BedId, father: BedId) -> Int {
  children =
    possible_children(game.genome_in(mother) else return 0, game.genome_in(father) else return 0)
  children.sum(child => worth(game, child))
}

fn breed(edit game: Game) {
  pairs = every_bed.flat_map(one => every_bed.map(other => (one, other)))
  (mother, father) = pairs.max_by(pair => promise_of(game, pair.0, pair.1)) else return
  water_and_cross(edit game, mother, father)
  for id in game.tray.sorted_by(id => -worth(game, game.variety(id).genome)) {
    if game.valley().attacks(game.variety(id).genome, game.month) { continue }
    bed = make_room(edit game, worth(game, game.variety(id).genome), true) else continue
    attempt(edit game, :plant_seedling(id, bed))
  }
}

fn spread(edit game: Game, from: BedId, keeps_parents: Bool) {
  if game.refusal(:plant_shoot(from, from)) != :no_room { return }
  to = make_room(edit game, bed_worth(game, from), keeps_parents) else return
  attempt(edit game, :plant_shoot(from, to))
}
