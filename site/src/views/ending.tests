import json
import test_tabs { BrowserTab, css, open_tab, wait }

import ../rules/game { Game }
import ../rules/moves { Move }
import ../testing/games { birthday_game, game_after, skip_to, the_end, wedding_game }
import ../testing/gardener { play_until }
import ../testing/old_saves { before_feasts, play_without_tips, with_coins }
import ../testing/page {
  miss, open_after, open_game, save_in_another_tab, saved_game, stale_notice,
}

test "exactly the land's price is enough" {
  expect headline(0) == "The land is yours"
  expect headline(-1) == "The land goes to someone else"
}

test "a poor game ends short, with its sales charted, and nothing more can be done" with test_tabs {
  sales: List<Move> = [:taste(0), :end_month, :taste(1), :sell(0, :mina), :sell(1, :ravi)]
  tab = open_after(sales, month: 30)
  tab.click("Count the coins")
  tab.click("End the game")
  expect tab.texts(css(".verdict > *"))
    == ["The land goes to someone else", "You saved 30 of the 1,500 coins, and fell 1,470 short."]
  expect tab.texts(css(".best-seller b, .story"))
    == ["Honey Finger", "Wild ancestor. It earned 24, seeds and all."]
  expect [1, 2, 3].filter_map(month => tab.attribute(css("dialog .month-{month}"), "height"))
    == ["0", "15", "0"]
  expect tab.is_visible("Coins taken each month: 30 in all, before spending.")
  tab.click("Look around")
  expect tab.is_disabled("Dig up") and tab.is_disabled("Undo")
  tab.reload()
  tab.click("See the result")
  expect tab.is_visible("The land goes to someone else")
}

test "a good game buys the land, and another can begin" with test_tabs {
  tab = open_game(play_until(1, :expects_both_blights, 30))
  tab.click("Count the coins")
  tab.click("End the game")
  expect tab.is_visible("The land is yours")
  expect tab.has_text(css(".story"), "and will never have a seedling of its own.")
  tab.click("Play again")
  expect tab.texts(css(".date, .savings b")) == ["January, month 1 of 30", "0"]
  expect tab.count(css("dialog")) == 0
}

test "the crowd cheers for 1,500 coins, and not for 1,499" with test_tabs {
  (coins, verdict, crowds) = each((1500, "with 0 to spare.", 1), (1499, "and fell 1 short.", 0))
  tab = open_game(with_coins(play_until(1, :expects_both_blights, 30), coins))
  tab.click("Count the coins")
  tab.click("End the game")
  expect tab.has_text(css(".verdict"), verdict) and tab.count(css(".cheering")) == crowds
}

test "Count the coins asks before it throws away two bunches that would win" with test_tabs {
  game = play_without_tips(11, 30)
  tab = open_game(game)
  tab.click("Count the coins")
  expect tab.is_visible("2 bunches could still be sold.")
  tab.click("Keep selling")
  expect saved_game(tab) == game
  for (buyer, coins) in [("tomas", "1,516"), ("ravi", "1,540")] {
    wait(1s)
    tab.click(css("#buyer-{buyer} .sell"))
    expect tab.texts(css(".savings b")) == [coins]
  }

  tab.click("Count the coins")
  expect tab.texts(css(".verdict > *"))
    == ["The land is yours", "You saved 1,540 of the 1,500 coins, with 40 to spare."]
}

test "N asks about untasted bunches too, and a yes sells none of them" with test_tabs {
  tab = open_after([], month: 30)
  before = saved_game(tab)
  tab.press("n")
  expect tab.is_visible("4 bunches could still be sold.")
  tab.press("escape")
  expect saved_game(tab) == before and tab.count(css("dialog")) == 0
  tab.press("n")
  tab.click("End the game")
  expect tab.is_visible("You saved 0 of the 1,500 coins, and fell 1,500 short.")
  expect saved_game(tab).is_over and saved_game(tab).beds == before.beds
}

test "the question counts the ripe bunches or the waiting customers, whichever are fewer"
    with test_tabs {
  (dug, sold, asked) = each<(Int, Int, Text?)>(
    (0, 0, "4 bunches"),
    (0, 3, "1 bunch"),
    (0, 4, none),
    (3, 0, "3 bunches"),
    (4, 1, "1 bunch"),
    (4, 2, none),
    (6, 0, none),
  )

  // Six bunches are ripe, for four customers.
  var game = game_after([:plant_shoot(0, 4), :plant_shoot(1, 5)], month: 30)
  for bed in 6 - dug..6 { game.play(:dig_up(bed)) }
  for bed in 0..sold {
    game.play(:taste(bed))
    game.play(:sell(bed, game.customers()[bed]))
  }

  tab = open_game(game)
  if each(true, false) { tab.click("Count the coins") } else { tab.press("n") }
  if asked is some(bunches) {
    expect tab.is_visible("{bunches} could still be sold.") and saved_game(tab) == game
  } else {
    expect tab.is_visible("The land goes to someone else") and saved_game(tab).is_over
  }
}

test "months 1 to 29 end without a question, though bunches are ripe" with test_tabs {
  tab = open_after([])
  for month in 2..=30 {
    tab.press("n")
    expect saved_game(tab).month == month
    if month is 10 | 19 { tab.click("See the damage") }
  }
}

test "a yes doesn't end a game that another tab has moved in" with test_tabs {
  tab = open_after([], month: 30)
  tab.click("Count the coins")
  open_tab("/").click("Taste bed 1")
  before = saved_game(tab)
  tab.click("End the game")
  expect tab.is_visible(stale_notice)
  expect saved_game(tab) == before
}

test "a tab that slept through another's moves still asks, and its stale yes does nothing"
    with test_tabs {
  tab = open_game(play_until(11, :expects_both_blights, 29))
  save_in_another_tab(tab, play_until(11, :expects_both_blights, 30), is_heard: false)
  tab.click("Next month")
  expect tab.is_visible("2 bunches could still be sold.")
  newest = miss(tab, [:dig_up(0)])
  tab.click("End the game")
  expect saved_game(tab) == newest
}

test "with no customer left, Count the coins asks just while the wedding would take a bunch"
    with test_tabs {
  var game = wedding_game(30)
  for bed in 1..4 { game.play(:taste(bed)) }
  for bed in 0..4 { game.play(:sell(bed, game.customers()[bed])) }
  tab = open_game(game)
  tab.click("Count the coins")
  expect tab.texts(css("dialog p")) == ["The wedding would still take a bunch."]
  tab.click("Keep selling")
  expect saved_game(tab) == game
  wait(1s)
  for target in [css(".deliver"), "Back to the garden"] { tab.click(target) }
  expect saved_game(tab).coins == game.coins + 260
  expect saved_game(tab).plant_in(4)?.stage == :ripe
  tab.click("Count the coins")
  expect saved_game(tab).is_over
}

test "the question tells of an untasted bunch that the wedding would take, beside the count"
    with test_tabs {
  // Bed 1's bunch is gone, so only bed 6's would do.
  var game = wedding_game(25)
  game.play(:dig_up(0))
  skip_to(edit game, 30)
  expect game.refusal(:deliver(5)) == :untasted
  has_dug = each(false, true)
  if has_dug { game.play(:dig_up(5)) }
  tab = open_game(game)
  tab.press("n")
  wanted = if has_dug { "" } else { " The wedding would still take a bunch." }
  expect tab.texts(css("dialog p")) == ["4 bunches could still be sold.{wanted}"]
  tab.click("End the game")
  expect saved_game(tab).is_over and saved_game(tab).deliveries == game.deliveries
}

test "an earlier feast's last month ends without a question" with test_tabs {
  tab = open_game(birthday_game(9))
  expect tab.count(css(".deliver")) == 1
  tab.press("n")
  expect saved_game(tab).month == 10
}

fn ending_of(take game: Game) -> BrowserTab {
  skip_to(edit game, the_end)
  tab = open_game(game)
  tab.click("See the result")
  tab
}

test "the headline grows with 500 coins to spare, and again with 1,000" with test_tabs {
  (coins, heading, saved_and_spare) = each(
    (1999, "The land is yours", "1,999 of the 1,500 coins, with 499"),
    (2000, "The land is yours, and the bus stops here now", "2,000 of the 1,500 coins, with 500"),
    (2499, "The land is yours, and the bus stops here now", "2,499 of the 1,500 coins, with 999"),
    (2500, "The land is yours, and your chips are famous", "2,500 of the 1,500 coins, with 1,000"),
  )

  tab = ending_of(with_coins(play_until(1, :expects_both_blights, 30), coins))
  expect tab.texts(css(".verdict > *")) == [heading, "You saved {saved_and_spare} to spare."]
}

test "the ending shows each feast as filled or missed, and a best seller that was delivered"
    with test_tabs {
  var game = wedding_game(29)
  game.play(:deliver(5))
  tab = ending_of(game)
  expect tab.texts(css(".feasts b")) == ["Missed", "Missed", "Filled"]
  expect tab.texts(css(".feasts .filled span")) == ["Tomas's wedding"]
  expect not tab.has_text(css("dialog"), "Master Breeder")
  expect tab.texts(css(".best-seller b")) == ["Velvet Canoe"]
  expect tab.has_text(css(".story"), "It earned 180,")
}

test "a game from before there were feasts has missed them, and its card says so" with test_tabs {
  tab = ending_of(json.decode<Game>(before_feasts))
  expect tab.texts(css(".feasts b")) == ["Missed", "Missed", "Missed"]
  tab.click("Look around")
  expect tab.texts(css(".terms > *")) == ["Missed", "Last month: 30"]
}

test "a Master Breeder needs the land and all three feasts" with test_tabs {
  (seed, coins, missed) = each<(u32, Int, Text?)>(
    (1, 1500, none),
    (1, 1499, none),
    (13, 1500, "birthday"),
    (5, 1500, "festival"),
    (0, 1500, "wedding"),
  )

  tab = ending_of(with_coins(play_until(seed, :breeds_for_feasts, the_end), coins))
  expect tab.texts(css(".feasts b")).map(outcome => outcome == "Missed")
    == Feast.all.map(feast => missed == feast.name)
  expect tab.has_text(css("dialog"), "Master Breeder") == (coins == 1500 and missed is none)
}
