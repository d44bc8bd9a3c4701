// Who comes to the stall, and what they pay. Customers are only ever handed a Fruit, which says
// nothing of the plant that bore it.
import random

import ./fruit { Flavor, Fruit, Hands, Level }

pub table Customer | label: Str | role: Str      | craving: Str              | sweetness: Level | starch: Level {
  mina             | "Mina"     | "schoolgirl"   | "Sweet and sticky!"       | 8                | 3
  joseph           | "Joseph"   | "truck driver" | "All crunch, no sugar."   | 3                | 8
  leela            | "Leela"    | "tea seller"   | "Crisp, to go with tea."  | 5                | 7
  farid            | "Farid"    | "baker"        | "Rich enough for cake."   | 8                | 5
  agnes            | "Agnes"    | "nurse"        | "Mild and soft, please."  | 4                | 3
  ravi             | "Ravi"     | "postman"      | "A bit of everything."    | 6                | 5
  devi             | "Devi"     | "wedding cook" | "Golden, sweet and firm." | 7                | 7
  tomas            | "Tomas"    | "fisherman"    | "Plain and filling."      | 3                | 5
}

pub const customers_a_month = 4

pub type Stars = Int where 1 <= it <= 5

pub fn Customer.wish(self) -> Flavor { Flavor { sweetness: @sweetness, starch: @starch } }

table stars_for_flavor(distance: Int) -> Stars {
  0..=1 => 5
  2     => 4
  3..=4 => 3
  5..=6 => 2
  else  => 1
}

pub table stars_lost_to(seeds: Size) -> Int {
  0      => 0
  1..=11 => 2
  else   => 3
}

pub table coins_a_hand(stars: Stars) -> Int {
  1    => 1
  2    => 2
  3    => 4
  4    => 7
  else => 10
}

pub fn Customer.stars(self, fruit: Fruit) -> Stars {
  claim (result == 5) == (fruit.seeds == 0 and fruit.flavor.distance_to(@wish()) <= 1)

  max(1, stars_for_flavor(fruit.flavor.distance_to(@wish())) - stars_lost_to(fruit.seeds))
}

pub fn Customer.price(self, fruit: Fruit, hands: Hands) -> Int {
  hands * coins_a_hand(@stars(fruit))
}

// The two customers whose wishes are nearest to a flavor.
pub fn keenest_on(flavor: Flavor) -> List<Customer> {
  Customer.all.sorted_by(customer => flavor.distance_to(customer.wish()))[..2]
}

// Breeding a fruit that's closer to someone's wish, or has fewer seeds, never lowers their price.
pub proof fn better_fruit_never_earns_less(customer: Customer, better: Fruit, worse: Fruit) {
  require better.seeds <= worse.seeds
  require better.flavor.distance_to(customer.wish()) <= worse.flavor.distance_to(customer.wish())
  claim coins_a_hand(customer.stars(better)) >= coins_a_hand(customer.stars(worse))
}

pub fn draw_customers(edit chance: random.Rng) -> List<Customer> {
  chance.sample(Customer.all, customers_a_month)
}
