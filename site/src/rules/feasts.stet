// The three feasts, who orders what for each, and how far its order has been filled.
import random

import ./blight { Valley }
import ./calendar { Month }
import ./customers { Customer }
import ./fruit { Hands, fruit_of }
import ./genetics { ChromosomeSet, Genome }
import ./notebook { VarietyId }

pub table Feast | label: Str | opens: Month | closes: Month | hands_wanted: Size | prize: Size {
  birthday      | "Birthday" | 2            | 9             | 12                 | 50
  festival      | "Festival" | 10           | 18            | 12                 | 100
  wedding       | "Wedding"  | 19           | 30            | 18                 | 200
}

pub data Order { feast: Feast, host: Customer, recipe: Genome }

// `coins` is the bunch's price, without any prize.
pub data Delivery { month: Month, variety: VarietyId, hands: Hands, coins: Int }

pub fn Feast.covers(self, month: Month) -> Bool { @opens <= month <= @closes }

pub fn feast_in(month: Month) -> Feast? { Feast.all.first_where(feast => feast.covers(month)) }

pub fn Feast.hands_from(self, deliveries: [Delivery]) -> Int {
  deliveries.filter(delivery => @covers(delivery.month)).sum(delivery => Int(delivery.hands))
}

pub fn Feast.is_filled_by(self, deliveries: [Delivery]) -> Bool {
  @hands_from(deliveries) >= @hands_wanted
}

fn Feast.prize_for(self, deliveries: [Delivery]) -> Int {
  if @is_filled_by(deliveries) { @prize } else { 0 }
}

pub fn prizes_for(deliveries: [Delivery]) -> Int {
  claim 0 <= result <= 350

  Feast.birthday.prize_for(deliveries)
    + Feast.festival.prize_for(deliveries)
    + Feast.wedding.prize_for(deliveries)
}

// A seedless banana has one set from an ancestor with two, and a pair from those with four.
const small_sets: List<ChromosomeSet> = [:honey, :nectar, :stone, :moss]
const horn_sets: List<ChromosomeSet> = [:flour, :butter, :yam, :clay]
const aunty_sets: List<ChromosomeSet> = [:toffee, :plum, :lime, :reed]

const first_generation = recipes_from(horn_sets, horn_sets) + recipes_from(aunty_sets, aunty_sets)
const second_generation = recipes_from(horn_sets, aunty_sets)

fn recipes_from(seconds: [ChromosomeSet], thirds: [ChromosomeSet]) -> List<Genome> {
  var recipes = List<Genome>()
  for first in small_sets {
    for second in seconds {
      for third in thirds {
        if Int(second) < Int(third) { recipes.push([first, second, third]) }
      }
    }
  }

  recipes
}

fn suits(recipe: Genome, host: Customer, feast: Feast, valley: Valley) -> Bool {
  host.stars(fruit_of(recipe)) == 5 and not valley.attacks(recipe, feast.opens)
}

fn possible_orders(feast: Feast, valley: Valley) -> List<Order> {
  var orders = List<Order>()
  for host in Customer.all {
    var recipes = first_generation.filter(recipe => suits(recipe, host, feast, valley))
    if feast == :wedding {
      if not recipes.is_empty() { continue }
      recipes = second_generation.filter(recipe => suits(recipe, host, feast, valley))
    }

    orders += recipes.map(recipe => Order { feast, host, recipe })
  }

  orders
}

pub const orders_by_valley =
  Valley.all.map(valley => Feast.all.flat_map(feast => possible_orders(feast, valley)))

// The wedding is drawn first, since most valleys have only one possible host for it.
pub fn draw_order(feast: Feast, valley: Valley, edit chance: random.Rng) -> Order {
  claim result.feast == feast and orders_by_valley[Int(valley)].has(result)
  claim never panics

  wedding = pick(:wedding, valley, [], edit chance)
  festival = pick(:festival, valley, [wedding.host], edit chance)
  birthday = pick(:birthday, valley, [wedding.host, festival.host], edit chance)
  match feast {
    :birthday => birthday
    :festival => festival
    :wedding => wedding
  }
}

fn pick(feast: Feast, valley: Valley, busy: [Customer], edit chance: random.Rng) -> Order {
  claim result.feast == feast and orders_by_valley[Int(valley)].has(result)
  claim not busy.has(result.host)

  orders =
    orders_by_valley[Int(valley)].filter(order => order.feast == feast and not busy.has(order.host))
  chance.choice(orders) else panic("every valley has hosts to spare")
}
