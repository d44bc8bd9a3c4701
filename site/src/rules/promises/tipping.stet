// When a regular tips. selling.stet says that a sale pays its price and `tip_due`.
import ../customers { Customer }
import ../fruit { Fruit, fruit_of }
import ../game { Game }
import ../moves { BedId, Move }
import ./trial { after, after_all }

spec fn fruit_in(game: Game, bed: BedId) -> Fruit? { fruit_of(try game.genome_in(bed)) }

pub spec fn has_bought(game: Game, customer: Customer, fruit: Fruit) -> Bool {
  any sale in game.sales {
    sale.customer == customer and fruit_of(game.variety(sale.variety).genome) == fruit
  }
}

pub spec fn tip_due(game: Game, bed: BedId, customer: Customer) -> Int {
  if fruit_in(game, bed) is some(fruit)
      and not has_bought(game, customer, fruit)
      and customer.stars(fruit) == 5 {
    20
  } else {
    0
  }
}

// A first time is used up by selling that fruit to that regular, and by no other move. So a
// delivery doesn't use it, and neither does a sale to someone else.
pub proof fn only_its_own_sale_uses_a_first_time(
  before: Game,
  move: Move,
  customer: Customer,
  fruit: Fruit,
) {
  spec is_that_sale =
    move is :sell(bed, buyer) and buyer == customer and fruit_in(before, bed) == fruit

  claim if after(before, move) is some(game) {
    has_bought(game, customer, fruit) == (has_bought(before, customer, fruit) or is_that_sale)
  }
}

// If the sale is accepted, it adds the bunch's price to the coins, and nothing more.
spec fn earns_no_tip(before: Game, bed: BedId, customer: Customer) -> Bool {
  if before.plant_in(bed) is some(plant) and after(before, :sell(bed, customer)) is some(game) {
    game.coins
      == before.coins + customer.price(before.variety(plant.variety).fruit(), plant.hands())
  }
}

pub proof fn nobody_tips_for_less_than_five_stars(game: Game, bed: BedId, customer: Customer) {
  require game.variety_in(bed) is some(variety) and customer.stars(variety.fruit()) < 5
  claim earns_no_tip(game, bed, customer)
}

// Once a regular has bought a fruit, they never tip for it, from any plant and after any moves.
pub proof fn nobody_tips_twice_for_one_fruit(
  before: Game,
  first_bed: BedId,
  moves: [Move],
  second_bed: BedId,
  customer: Customer,
  fruit: Fruit,
) {
  require fruit_in(before, first_bed) == fruit
  claim if after(before, :sell(first_bed, customer)) is some(game)
      and fruit_in(after_all(game, moves), second_bed) == fruit {
    earns_no_tip(after_all(game, moves), second_bed, customer)
  }

  if after(before, :sell(first_bed, customer)) is some(game) {
    stays_bought(game, moves, customer, fruit)
  }
}

proof fn stays_bought(game: Game, moves: [Move], customer: Customer, fruit: Fruit) {
  require has_bought(game, customer, fruit)
  claim has_bought(after_all(game, moves), customer, fruit)

  if moves.first() is some(move) {
    stays_bought(after(game, move) else game, moves[1..], customer, fruit)
  }
}
