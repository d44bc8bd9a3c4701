// A simple gardener who plays whole games, for tests.
import ../rules/customers { Customer }
import ../rules/fruit { fruit_of }
import ../rules/game { Game, clearing_cost, tips_in }
import ../rules/genetics { Genome, is_fertile, possible_children }
import ../rules/market { Offer, best_offer, best_price }
import ../rules/marks { mark_for }
import ../rules/moves { BedId, Move, every_bed }

// A gardener keeps the ancestors until there's a healthy seedless plant in this month or later.
pub table Foresight    | keeps_parents_until: Int {
  never_crosses        | 0
  plants_only_clones   | 1
  expects_one_blight   | 10
  expects_both_blights | 19
}

// Returns the game as it is at the start of the month. Unless the gardener minds tips, a seed gives
// the same moves as it did before there were any.
pub fn play_until(seed: u32, foresight: Foresight, month: Int, minds_tips: Bool = false) -> Game {
  var game = Game(seed)
  while game.month < month and not game.is_over {
    sell_everything(edit game, minds_tips)
    clear_beds(edit game, minds_tips)
    if foresight != :never_crosses and not has_healthy_crop(game) { breed(edit game) }
    keeps_parents = game.month < foresight.keeps_parents_until or not has_healthy_crop(game)
    for bed in every_bed.sorted_by(bed => -bed_worth(game, bed)) {
      if game.plant_in(bed)?.water == 0 { attempt(edit game, :water(bed)) }
      if game.month <= 28 { spread(edit game, bed, keeps_parents) }
    }

    for bed in every_bed.sorted_by(bed => -bed_worth(game, bed)) { attempt(edit game, :water(bed)) }
    attempt(edit game, :end_month)
  }

  game
}

// This gardener also breeds for each order. Returns the game with month 30's bunches gone.
pub fn play_for_feasts(seed: u32) -> Game {
  var game = Game(seed)
  loop {
    for bed in every_bed {
      for move in [Move.taste(bed), :deliver(bed)] { attempt(edit game, move) }
    }

    sell_everything(edit game, minds_tips: false)
    if game.month == 30 { return game }
    clear_beds(edit game, minds_tips: false)
    if not has_healthy_crop(game) { breed(edit game) }
    if game.open_order() is some(order) { breed_for(edit game, order.recipe) }
    for bed in every_bed.sorted_by(bed => -bed_worth(game, bed)) {
      if game.plant_in(bed)?.water == 0 { attempt(edit game, :water(bed)) }
      spread(edit game, bed, keeps_parents: game.month < 19 or game.open_order() is not none)
    }

    for bed in every_bed.sorted_by(bed => -bed_worth(game, bed)) { attempt(edit game, :water(bed)) }
    attempt(edit game, :end_month)
  }
}

// Crosses two marked parents if they can give the recipe, and otherwise breeds the missing one.
fn breed_for(edit game: Game, recipe: Genome) {
  marked = every_bed.filter(
    bed => game.genome_in(bed) is some(sets) and mark_for(sets, recipe) is not none
  )
  if marked.any(bed => game.genome_in(bed)?.size == 3) { return }
  small = marked.first_where(bed => game.genome_in(bed)?.size == 2) else return
  large = marked.first_where(bed => game.genome_in(bed)?.size == 4)
  (mother, father) = if large is some(bed) { (small, bed) } else { (BedId(1), BedId(3)) }
  for bed in [mother, father] {
    if game.plant_in(bed)?.water == 0 { attempt(edit game, :water(bed)) }
  }

  attempt(edit game, :cross(mother, father))
  id = game.tray.first_where(id => mark_for(game.variety(id).genome, recipe) is not none)
    else return
  bed = make_room(edit game, Int.max_value(), keeps_parents: true) else return
  attempt(edit game, :plant_seedling(id, bed))
}

fn attempt(edit game: Game, move: Move) {
  game.play(move) catch _ {}
}

fn worth(game: Game, genome: Genome) -> Int {
  hands = if game.valley().attacks(genome, game.month) { 1 } else { 6 }
  Customer.all.sum(customer => customer.price(fruit_of(genome), hands))
}

fn bed_worth(game: Game, bed: BedId) -> Int { worth(game, game.genome_in(bed) else return 0) }

fn has_healthy_crop(game: Game) -> Bool {
  every_bed
    .filter_map(bed => game.genome_in(bed))
    .any(genome => not is_fertile(genome) and not game.valley().attacks(genome, game.month))
}

fn favorite(game: Game, customer: Customer, minds_tips: Bool) -> Offer? {
  if minds_tips {
    best_offer(game, customer)
  } else {
    Offer { ..try best_price(game, customer), tip: 0 }
  }
}

fn sell_everything(edit game: Game, minds_tips: Bool) {
  for bed in every_bed { attempt(edit game, :taste(bed)) }
  for customer in game.customers()
      .sorted_by(one => -(favorite(game, one, minds_tips)?.total() else 0)) {
    if favorite(game, customer, minds_tips) is some(offer) {
      attempt(edit game, :sell(offer.bed, customer))
    }
  }
}

fn clear_beds(edit game: Game, minds_tips: Bool) {
  set_aside = if minds_tips { 0 } else { tips_in(game.sales) }
  for bed in every_bed {
    if game.coins - set_aside >= clearing_cost { attempt(edit game, :clear(bed)) }
  }
}

// Empties the worst bed, if a plant of this worth would be much better there.
fn make_room(edit game: Game, new_worth: Int, keeps_parents: Bool) -> BedId? {
  spare = every_bed.filter(
    bed => game.beds[bed] != :overgrown
      and not (keeps_parents and game.genome_in(bed) is some(genome) and is_fertile(genome))
  )
  worst = try spare.min_by(bed => bed_worth(game, bed))
  if bed_worth(game, worst) * 2 > new_worth { return none }
  attempt(edit game, :dig_up(worst))
  worst
}

fn promise_of(game: Game, mother: BedId, father: BedId) -> Int {
  children =
    possible_children(game.genome_in(mother) else return 0, game.genome_in(father) else return 0)
  children.sum(child => worth(game, child))
}

fn breed(edit game: Game) {
  pairs = every_bed.flat_map(one => every_bed.map(other => (one, other)))
  (mother, father) = pairs.max_by(pair => promise_of(game, pair.0, pair.1)) else return
  for bed in [mother, father] {
    if game.plant_in(bed)?.water == 0 { attempt(edit game, :water(bed)) }
  }

  attempt(edit game, :cross(mother, father))
  for id in game.tray.sorted_by(id => -worth(game, game.variety(id).genome)) {
    if game.valley().attacks(game.variety(id).genome, game.month) { continue }
    bed = make_room(edit game, worth(game, game.variety(id).genome), true) else continue
    attempt(edit game, :plant_seedling(id, bed))
  }
}

fn spread(edit game: Game, from: BedId, keeps_parents: Bool) {
  if game.refusal(:plant_shoot(from, from)) != :no_room { return }
  to = make_room(edit game, bed_worth(game, from), keeps_parents) else return
  attempt(edit game, :plant_shoot(from, to))
}
