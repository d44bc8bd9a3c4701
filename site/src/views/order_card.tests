import test_tabs { BrowserTab, css, wait }

import ../rules/game { Game }
import ../testing/games { birthday_game, wedding_game }
import ../testing/old_saves { before_feasts }
import ../testing/page { beads_in, miss, open_game, open_save, saved_game, select_bed }

with test_tabs

const to_tomas = "Deliver to Tomas's wedding"

fn score(tab: BrowserTab) -> List<Text> { tab.texts(css(".savings b, .tally b")) }

test "there's no order in month 1, and the birthday's comes in month 2" {
  tab = open_game(Game(8))
  expect tab.count(css(".order")) == 0 and not tab.has_text(css("body"), "'s birthday")
  tab.click("Next month")
  expect tab.texts(css(".order h2, .tally b, .terms > *"))
    == ["Ravi's birthday", "0 of 12 hands", "Prize: 50 coins", "Last month: 9"]
  expect beads_in(tab, ".recipe") == "Honey, Butter, Yam"
}

test "the wedding's card comes in month 19, with its host, wish, recipe and terms" {
  tab = open_game(wedding_game(18))
  expect tab.texts(css(".terms > *")) == ["Prize: 100 coins", "Last month: 18"]
  expect not tab.has_text(css("body"), "'s wedding")
  tab.click("Next month")
  tab.click("See the damage")
  expect tab.texts(css(".host hgroup > *, .recipe small, .tally b, .terms > *")) == [
    "Tomas's wedding", "Wants sweet 3, starch 5", "Moss, Flour, Lime", "0 of 18 hands",
    "Prize: 200 coins", "Last month: 30",
  ]
  expect beads_in(tab, ".recipe") == "Moss (Yellow Spot), Flour, Lime (Black Streak)"
}

test "a bed's button delivers its bunch, or says why it can't" {
  tab = open_game(wedding_game(24))
  expect tab.is_disabled(to_tomas) and tab.is_visible("Taste it before you sell or deliver it.")
  expect tab.count(css(".deliver")) == 0
  for target in ["Taste bed 1", "Back to the garden"] { tab.click(target) }
  expect tab.texts(css(".move[aria-label^=Deliver] small")) == ["1 hand for 10 coins"]
  tab.click(to_tomas)
  expect score(tab) == ["10", "1 of 18 hands"] and not tab.is_visible(to_tomas)
  for target in ["Taste bed 5", "Back to the garden"] { tab.click(target) }
  expect tab.is_disabled(to_tomas) and tab.is_visible("It has seeds, so it can't earn five stars.")
}

test "the card offers the biggest bunch first, and the host still buys at the stall" {
  tab = open_game(wedding_game(28, skipping: 27))
  for (bed, payment) in [(6, "6 hands for 60 coins"), (1, "1 hand for 10 coins")] {
    expect tab.texts(css(".deliver > *")) == ["Deliver bed {bed}", payment]
    tab.click(css(".deliver"))
    wait(1s)
  }

  expect score(tab) == ["140", "14 of 18 hands"] and tab.count(css(".deliver")) == 0
  expect tab.attribute(css(".tally progress"), "value") == "14"
  select_bed(tab, 5)
  tab.click(css(".offers b", text: "Sell to Tomas"))
  expect score(tab) == ["144", "14 of 18 hands"]
}

test "a double click on the card delivers one bunch" {
  tab = open_game(birthday_game(6))
  tab.double_click(css(".deliver"))
  expect score(tab) == ["60", "6 of 12 hands"]
}

test "Undo takes back a delivery with its prize, and a reload keeps it" {
  tab = open_game(wedding_game(29))
  tab.click(css(".deliver"))
  tab.click("Back to the garden")
  expect score(tab) == ["390", "19 of 18 hands"]
  expect tab.is_disabled(to_tomas) and tab.is_visible("The order has been filled.")
  tab.click("Undo")
  expect score(tab) == ["130", "13 of 18 hands"] and tab.count(css(".filled")) == 0
  expect tab.texts(css("#bed-6 small")) == ["Ripe, 6 hands"]
  tab.click(css(".deliver"))
  tab.reload()
  expect score(tab) == ["390", "19 of 18 hands"]
  expect tab.texts(css(".filled .terms > *")) == ["Filled!", "You won 200 coins"]
}

test "a tab that slept through another's delivery can't win the prize again" {
  tab = open_game(wedding_game(29))
  newest = miss(tab, [:deliver(5)])
  tab.click(each(css(".deliver"), css(".move[aria-label^=Deliver]")))
  expect saved_game(tab) == newest and tab.has_text(css(".toast"), "The order has been filled.")
}

test "a save from before there were feasts opens with its garden, its coins and the festival" {
  tab = open_save(before_feasts)
  expect score(tab) == ["502", "0 of 12 hands"] and tab.has_text(css(".order h2"), "'s festival")
  expect tab.texts(css(".tag b")) == [
    "Honey Finger", "Elephant Horn", "Old Stony", "Red Aunty", "Dancing Prince", "Copper Sickle",
    "Velvet Bangle", "Dancing Prince",
  ]
}

test "all of the card shows on a phone, and at every width up from there" {
  set_time_limit(2m)
  tab = open_game(wedding_game(29))
  for width in [320, 360, 700, 860, 1000, 1220] {
    tab.resize(width, 780)
    expect not tab.overflows_horizontally(css(".order"))
    for part in [".host", ".recipe .beads", ".tally", ".terms", ".deliver"] {
      box = tab.bounding_box(css(".order {part}"))
      expect box.width > 0.0 and box.x + box.width <= F64(width)
    }
  }
}
