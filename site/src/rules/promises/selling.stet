// What a sale pays.
import ../customers { Customer, better_fruit_never_earns_less }
import ../fruit { Fruit, Hands, fruit_of }
import ../game { Game, Sale }
import ../genetics { Genome }
import ../market { Offer, best_offer, has_changed, offer_for }
import ../moves { BedId }
import ../plant { Plant }
import ./tipping { has_bought, tip_due }
import ./trial { after }

fn harvest(game: Game, bed: BedId) -> (Fruit, Hands)? {
  (fruit_of(try game.genome_in(bed)), (try game.plant_in(bed)).hands())
}

fn earnings(game: Game, bed: BedId, customer: Customer) -> Int? {
  (try after(game, :sell(bed, customer))).coins - game.coins
}

spec fn price_paid(game: Game, bed: BedId, customer: Customer) -> Int? {
  (try earnings(game, bed, customer)) - tip_due(game, bed, customer)
}

// A sale pays the customer's price for that bunch and any tip, and both are written in the
// accounts.
pub proof fn a_sale_pays_the_customers_price(
  before: Game,
  bed: BedId,
  plant: Plant,
  customer: Customer,
) {
  require before.plant_in(bed) == plant

  spec coins = customer.price(fruit_of(before.variety(plant.variety).genome), plant.hands())
  spec tip = tip_due(before, bed, customer)
  claim if after(before, :sell(bed, customer)) is some(game) {
    game.coins == before.coins + coins + tip
      and game.sales
        == before.sales
          + [Sale { month: before.month, customer, variety: plant.variety, coins, tip }]
  }
}

// There's an offer just when the sale would be accepted, and it's for what the sale would pay.
pub proof fn an_offer_is_honored(game: Game, bed: BedId, customer: Customer) {
  claim offer_for(game, bed, customer)?.total() == earnings(game, bed, customer)
  claim if offer_for(game, bed, customer) is some(offer) {
    offer.bed == bed
      and offer.tip == tip_due(game, bed, customer)
      and game.variety_in(bed) is some(variety)
      and offer.name == variety.name
      and offer.stars == customer.stars(fruit_of(variety.genome))
  }
}

// However old an offer is, a sale pays just that price and that tip unless it's found to have
// changed. app.stet claims that the page looks before every sale.
pub proof fn a_sale_pays_what_was_shown(game: Game, customer: Customer, shown: Offer) {
  require not has_changed(game, customer, shown)
  claim if earnings(game, shown.bed, customer) is some(paid) {
    paid == shown.coins + shown.tip and shown.tip == tip_due(game, shown.bed, customer)
  }

  an_offer_is_honored(game, shown.bed, customer)
}

// The offer at the stall is honored too, and no other bunch would get more from that customer.
pub proof fn no_bunch_beats_the_best_offer(game: Game, bed: BedId, customer: Customer) {
  claim if best_offer(game, customer) is some(best) {
    offer_for(game, best.bed, customer) == best
      and earnings(game, best.bed, customer) == best.coins + best.tip
      and (earnings(game, bed, customer) else 0) <= best.coins + best.tip
  } else {
    earnings(game, bed, customer) is none
  }

  an_offer_is_honored(game, bed, customer)
  if best_offer(game, customer) is some(best) { an_offer_is_honored(game, best.bed, customer) }
}

// A customer's price is the same for any two bunches of one size that have the same sweetness,
// starch and seeds, whatever plants bore them, even in different games.
pub proof fn pedigree_never_changes_the_price(
  one: Game,
  one_bed: BedId,
  other: Game,
  other_bed: BedId,
  customer: Customer,
) {
  require harvest(one, one_bed) == harvest(other, other_bed)
  claim if price_paid(one, one_bed, customer) is some(paid)
      and price_paid(other, other_bed, customer) is some(other_paid) {
    paid == other_paid and paid > 0
  }
}

// So is all that they pay, tip included, if they've bought the same fruits in both games.
pub proof fn pedigree_never_changes_the_total_paid(
  one: Game,
  one_bed: BedId,
  other: Game,
  other_bed: BedId,
  customer: Customer,
) {
  require harvest(one, one_bed) == harvest(other, other_bed)
  require every fruit: Fruit {
    has_bought(one, customer, fruit) == has_bought(other, customer, fruit)
  }

  claim if earnings(one, one_bed, customer) is some(paid)
      and earnings(other, other_bed, customer) is some(other_paid) {
    paid == other_paid
  }
}

// Nor can pedigree get in through the fruit, which is the same whichever parent gave which set.
pub proof fn the_order_of_sets_is_not_tasted(one: Genome, other: Genome) {
  require is_permutation(one, other)
  claim fruit_of(one) == fruit_of(other)
}

// A bunch that has no more seeds, is no further from the wish and is no smaller never has a lower
// price.
pub proof fn a_better_bunch_never_has_a_lower_price(
  one: Game,
  better_bed: BedId,
  other: Game,
  worse_bed: BedId,
  customer: Customer,
) {
  require harvest(one, better_bed) is some((better, more_hands))
    and harvest(other, worse_bed) is some((worse, fewer_hands))
    and better.seeds <= worse.seeds
    and miss(better, customer) <= miss(worse, customer)
    and more_hands >= fewer_hands
  claim if price_paid(one, better_bed, customer) is some(more)
      and price_paid(other, worse_bed, customer) is some(less) {
    more >= less
  }

  if harvest(one, better_bed) is some((better, more_hands))
      and harvest(other, worse_bed) is some((worse, fewer_hands)) {
    better_fruit_never_earns_less(customer, better, worse)
    prove customer.price(better, more_hands) >= customer.price(worse, fewer_hands)
  }
}

spec fn miss(fruit: Fruit, customer: Customer) -> Int {
  (fruit.flavor.sweetness - customer.sweetness).abs()
    + (fruit.flavor.starch - customer.starch).abs()
}

// The price isn't flat. A hand fetches 1 to 10 coins, at most 4 if it has seeds, and all 10
// just when it's seedless and within a point of the wish.
pub proof fn sweetness_starch_and_seeds_all_count(game: Game, bed: BedId, customer: Customer) {
  claim if price_paid(game, bed, customer) is some(paid)
      and harvest(game, bed) is some((fruit, hands)) {
    hands <= paid <= hands * (if fruit.seeds == 0 { 10 } else { 4 })
      and (paid == hands * 10) == (fruit.seeds == 0 and miss(fruit, customer) <= 1)
  }
}
