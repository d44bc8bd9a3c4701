import ../testing/games { skip_to, tend_until, the_end, two_new_bananas }
import ../testing/gardener { Plan, attempt, play_until, sell_by_price }
import ./accounts { takings_in }

test "a customer's best offer is for the bunch that they like most, and is what they pay" {
  var game = Game(0)
  game.play(:end_month)
  expect best_offer(game, :mina) is none
  for bed in [0, 1, 3] { game.play(:taste(bed)) }
  expect offer_for(game, 3, :mina)?.coins == 6
  expect best_offer(game, :mina) == Offer { bed: 0, name: "Honey Finger", stars: 3, coins: 24 }
  game.play(:sell(0, :mina))
  expect game.coins == 24 and best_offer(game, :mina) is none
}

test "a tip can make a lower price the best offer" {
  var game = two_new_bananas(seed: 2)
  tend_until(edit game, 13)
  expect offer_for(game, 4, :mina).map(offer => (offer.coins, offer.tip)) == some((24, 0))
  expect best_offer(game, :mina).map(offer => (offer.bed, offer.coins, offer.tip))
    == some((5, 10, 20))
}

fn sell_by_best_offer(edit game: Game) {
  for customer in game.customers().sorted_by(one => -(best_offer(game, one)?.total() else 0)) {
    if best_offer(game, customer) is some(offer) { attempt(edit game, :sell(offer.bed, customer)) }
  }
}

// These play whole games, to check that the land's price rewards what the game is about, whether
// or not the gardener goes after tips.
fn savings(plan: Plan) -> List<Int> {
  sell = if each(false, true) { sell_by_best_offer } else { sell_by_price }
  List.filled_by(16, seed => play_until(u32(seed), plan, the_end, sell: sell).coins)
}

test "neither wild bananas nor a garden of one clone pays for the land" {
  expect savings(each(:never_crosses, :plants_only_clones)).all(coins => coins < land_price)
}

test "keeping the ancestors usually pays for the land, and can in every valley" {
  has_won = savings(:expects_both_blights).map(coins => coins >= land_price)
  expect has_won.count(it => it) >= 12
  for valley in 0..8 { expect has_won[valley] or has_won[valley + 8] }
}

test "as many bunches are at stake in month 30 as can then be sold" (seed: u32, dug: List<BedId>) {
  var game = play_until(seed, :plants_only_clones, 27)
  skip_to(edit game, 30)
  for bed in dug {
    if game.plant_in(bed) is not none { game.play(:dig_up(bed)) }
  }

  var left = bunches_at_stake(game)
  for bed in every_bed {
    if game.refusal(:taste(bed)) is none { game.play(:taste(bed)) }
    buyer = Customer.all.first_where(one => game.refusal(:sell(bed, one)) is none) else continue
    game.play(:sell(bed, buyer))
    left -= 1
    expect bunches_at_stake(game) == left
  }

  expect left == 0
}

test "breeding for the feasts can make a Master Breeder in every valley, and the takings add up" {
  valley = each(0..8)
  game = play_until(u32([8, 1, 82, 179, 28, 29, 46, 31][valley]), :breeds_for_feasts, the_end)
  expect Int(game.valley()) == valley and is_master_breeder(game)

  // Clearing two beds is all that this gardener pays for.
  takings = List.filled_by(30, i => takings_in(game.sales, game.deliveries, i + 1))
  expect takings.sum() == game.coins + 160
}
