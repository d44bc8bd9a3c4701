import ./gardener { Foresight, play_until }

test "a customer's best offer is for the bunch that they like most, and is what they pay" {
  var game = Game(0)
  game.play(:end_month)
  expect best_offer(game, :mina) is none
  for bed in [0, 1, 3] { game.play(:taste(bed)) }
  expect offer_for(game, 3, :mina)?.coins == 6
  expect best_offer(game, :mina) == Offer { bed: 0, name: "Honey Finger", stars: 3, coins: 24 }
  game.play(:sell(0, :mina))
  expect game.coins == 24 and best_offer(game, :mina) is none
}

// These play whole games, to check that the land's price rewards what the game is about.
fn savings(foresight: Foresight) -> List<Int> {
  List.filled_by(16, seed => play_until(u32(seed), foresight, 31).coins)
}

test "neither wild bananas nor a garden of one clone pays for the land" {
  expect savings(each(:never_crosses, :plants_only_clones)).all(coins => coins < land_price)
}

test "keeping the ancestors usually pays for the land, and can in every valley" {
  has_won = savings(:expects_both_blights).map(coins => coins >= land_price)
  expect has_won.count(it => it) >= 12
  for valley in 0..8 { expect has_won[valley] or has_won[valley + 8] }
}
