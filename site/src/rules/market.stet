// What the bunches in a garden would fetch, and what the player is saving up for.
import ./calendar { last_month }
import ./customers { Customer, Stars }
import ./feasts { Feast }
import ./game { Game, Tip }
import ./moves { BedId, every_bed }

// The player wins by ending the last month with this many coins.
pub const land_price = 1500

pub fn is_master_breeder(game: Game) -> Bool {
  game.coins >= land_price and Feast.all.all(feast => game.has_filled(feast))
}

// `coins` is the bunch's price, without any tip.
pub data Offer { bed: BedId, name: Text, stars: Stars, coins: Int, tip: Tip = 0 }

pub fn Offer.total(self) -> Int { @coins + @tip }

// Returns what the customer would pay for a bed's bunch, or none if it can't be sold to them now.
pub fn offer_for(game: Game, bed: BedId, customer: Customer) -> Offer? {
  if game.refusal(:sell(bed, customer)) is not none { return none }
  tip = game.tip_from(customer, (try game.variety_in(bed)).fruit())
  Offer { ..try valuation(game, bed, customer), tip }
}

// Whether the sale would be accepted, but on other terms than those that were shown.
pub fn has_changed(game: Game, customer: Customer, shown: Offer) -> Bool {
  offer_for(game, shown.bed, customer) is some(offer) and offer != shown
}

// Returns what the open order would pay for a bed's bunch, without any prize, if it would take it.
pub fn delivery_offer(game: Game, bed: BedId) -> Offer? {
  if game.refusal(:deliver(bed)) is not none { return none }
  valuation(game, bed, (try game.open_order()).host)
}

fn valuation(game: Game, bed: BedId, customer: Customer) -> Offer? {
  plant = try game.plant_in(bed)
  variety = game.variety(plant.variety)
  fruit = variety.fruit()
  Offer {
    bed,
    name: variety.name,
    stars: customer.stars(fruit),
    coins: customer.price(fruit, plant.hands()),
  }
}

pub fn best_offer(game: Game, customer: Customer) -> Offer? {
  claim if result is some(best) { offer_for(game, best.bed, customer) == best }
  claim every bed: BedId {
    if offer_for(game, bed, customer) is some(offer) {
      result is some(best) and offer.total() <= best.total()
    }
  }

  prove every bed: BedId { every_bed[bed] == bed }
  every_bed.filter_map(bed => offer_for(game, bed, customer)).max_by(offer => offer.total())
}

// The same, but for the highest price, whatever the tip.
pub fn best_price(game: Game, customer: Customer) -> Offer? {
  claim if result is some(best) { offer_for(game, best.bed, customer) == best }

  every_bed.filter_map(bed => offer_for(game, bed, customer)).max_by(offer => offer.coins)
}

pub fn best_delivery(game: Game) -> Offer? {
  every_bed.filter_map(bed => delivery_offer(game, bed)).max_by(offer => offer.coins)
}

// How many bunches could still be sold, and never will be if this month is ended now.
pub fn bunches_at_stake(game: Game) -> Int {
  if game.month < last_month or game.is_over { return 0 }
  ripe = game.beds.count(bed => bed is :planted(plant) and plant.stage == :ripe)
  waiting = game.customers().count(customer => game.sale_to(customer) is none)
  min(ripe, waiting)
}

// Whether the order would take a ripe bunch, tasted or not, and never will if this month is ended.
pub fn is_order_at_stake(game: Game) -> Bool {
  order = game.open_order() else return false
  game.month == last_month
    and game.beds.any(
      bed => bed is :planted(plant)
        and plant.stage == :ripe
        and order.host.stars(game.variety(plant.variety).fruit()) == 5
    )
}
