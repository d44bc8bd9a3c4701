// Totals from the stall's sales.
import ./calendar { Month }
import ./game { Sale }
import ./notebook { VarietyId }

pub fn takings_in(sales: [Sale], month: Month) -> Int {
  sales.filter(sale => sale.month == month).sum(sale => sale.coins)
}

pub fn earned_by(sales: [Sale], variety: VarietyId) -> Int {
  sales.filter(sale => sale.variety == variety).sum(sale => sale.coins)
}

pub fn best_seller(sales: [Sale]) -> VarietyId? {
  sales.max_by(sale => earned_by(sales, sale.variety))?.variety
}

test "the best seller earned the most in all, and not in one sale" {
  sales = [
    Sale { month: 1, customer: :mina, variety: 4, coins: 60 },
    Sale { month: 1, customer: :ravi, variety: 5, coins: 42 },
    Sale { month: 3, customer: :mina, variety: 5, coins: 24 },
  ]

  expect [1, 2, 3].map(month => takings_in(sales, month)) == [102, 0, 24]
  expect best_seller(sales) == 5 and earned_by(sales, 5) == 66
  expect best_seller([]) is none
}
