// Totals from the stall's sales and the feasts' orders.
import ./calendar { Month }
import ./feasts { Delivery, Feast }
import ./game { Sale }
import ./notebook { VarietyId }

// What one bunch earned, whether it was sold or delivered. That includes any tip.
data Payment { month: Month, variety: VarietyId, coins: Int }

fn payments(sales: [Sale], deliveries: [Delivery]) -> List<Payment> {
  sales.map(it => Payment { month: it.month, variety: it.variety, coins: it.coins + it.tip })
    + deliveries.map(it => Payment { month: it.month, variety: it.variety, coins: it.coins })
}

// A prize comes with its order's last delivery.
fn prize_month(feast: Feast, deliveries: [Delivery]) -> Month? {
  if not feast.is_filled_by(deliveries) { return none }
  deliveries.last_where(delivery => feast.covers(delivery.month))?.month
}

pub fn takings_in(sales: [Sale], deliveries: [Delivery], month: Month) -> Int {
  won = Feast.all.filter(feast => prize_month(feast, deliveries) == month)
  payments(sales, deliveries).filter(paid => paid.month == month).sum(paid => paid.coins)
    + won.sum(feast => Int(feast.prize))
}

pub fn earned_by(sales: [Sale], deliveries: [Delivery], variety: VarietyId) -> Int {
  payments(sales, deliveries).filter(paid => paid.variety == variety).sum(paid => paid.coins)
}

pub fn best_seller(sales: [Sale], deliveries: [Delivery]) -> VarietyId? {
  payments(sales, deliveries).max_by(paid => earned_by(sales, deliveries, paid.variety))?.variety
}

test "the best seller earned the most in all, and not in one sale" {
  sales = [
    Sale { month: 1, customer: :mina, variety: 4, coins: 60 },
    Sale { month: 1, customer: :ravi, variety: 5, coins: 42 },
    Sale { month: 3, customer: :mina, variety: 5, coins: 24 },
  ]

  expect [1, 2, 3].map(month => takings_in(sales, [], month)) == [102, 0, 24]
  expect best_seller(sales, []) == 5 and earned_by(sales, [], 5) == 66
  expect best_seller([], []) is none
}

test "a prize counts in its month's takings, but not in a variety's earnings" {
  sales = [Sale { month: 8, customer: :mina, variety: 5, coins: 42 }]
  deliveries = [
    Delivery { month: 8, variety: 5, hands: 6, coins: 60 },
    Delivery { month: 9, variety: 4, hands: 6, coins: 60 },
    Delivery { month: 10, variety: 6, hands: 4, coins: 40 },
  ]

  expect [8, 9, 10].map(month => takings_in(sales, deliveries, month)) == [102, 110, 40]
  expect [4, 5, 6].map(id => earned_by(sales, deliveries, id)) == [60, 102, 40]
  expect best_seller(sales, deliveries) == 5
}

test "a tip counts in its month's takings and its variety's earnings, and can make a best seller" {
  sales = [
    Sale { month: 1, customer: :mina, variety: 4, coins: 42 },
    Sale { month: 2, customer: :mina, variety: 5, coins: 40, tip: 20 },
  ]

  expect [1, 2].map(month => takings_in(sales, [], month)) == [42, 60]
  expect best_seller(sales, []) == 5 and earned_by(sales, [], 5) == 60
}
