import test_tabs { BrowserTab, css, wait }

import ./rules/game { Game }
import ./rules/moves { Move }
import ./testing/games { first_harvest, wedding_game }
import ./testing/gardener { play_until }
import ./testing/page { open_after, open_game, select_bed }

with test_tabs

test "README.md's steps lead to a seedless banana in every valley" {
  set_time_limit(2m)
  seed = each(0..8)
  tab = open_game(Game(u32(seed)))
  tab.click("Cross")
  expect tab.has_text(css("dialog h2"), "Honey Finger") and tab.is_checked(css("#partner-2"))
  expect tab.is_visible("Half of 2 + half of 4 = 3 sets")
  plant = css(".seedling:nth-child({seed % 3 + 1}) button")
  for target in ["Pollinate", plant, "Back to the garden", "Water bed 5"] { tab.click(target) }
  for _ in 0..3 {
    wait(1s)
    tab.click("Next month")
  }

  expect tab.texts(css(".date b, #bed-5 small")) == ["April", "Ripe, 6 hands"]
  tab.click("Taste bed 5")
  expect tab.has_text(css(".note"), "Not one seed!")
}

test "a full garden fits a phone, where choosing a bed brings its buttons into view" {
  tab = open_game(play_until(1, :expects_both_blights, 12))
  tab.resize(360, 780)
  expect not tab.overflows_horizontally(css("html"))
  select_bed(tab, 1)
  buttons = tab.bounding_box(css(".moves"))
  expect buttons.y + buttons.height <= 780.0
  tab.click("Cross")
  expect not tab.overflows_horizontally(css("dialog"))
}

const widest_name = "WWWWWWWWWWWWWWWWWW"

test "a long name doesn't push a partner's sets off a phone's screen" {
  tab = open_after(first_harvest + [:rename(4, widest_name)])
  tab.resize(360, 780)
  tab.click("Cross")
  expect not tab.overflows_horizontally(css("dialog"))
}

fn expect_to_fit(tab: BrowserTab) {
  expect not tab.overflows_horizontally(css("html"))
  if tab.count(css("dialog")) > 0 { expect not tab.overflows_horizontally(css("dialog")) }
}

test "every screen that shows a name fits a phone, however long the names are" {
  set_time_limit(2m)
  sale: List<Move> = [:taste(4), :sell(4, :joseph), :dig_up(3)]
  renames = List.filled_by(7, id => Move.rename(id, widest_name))
  tab = open_after(first_harvest + sale + renames, month: 29)
  tab.resize(360, 780)
  for target in [
    "Cross", "Dig up", "Taste bed 1", "Seed tray (2)", css("#bed-6 .plot"), "Your varieties",
    "Family trees", "Next month",
  ] {
    tab.click(target)
    expect_to_fit(tab)
    tab.press("escape")
  }

  wait(1s)
  for target in ["Count the coins", "End the game"] {
    tab.click(target)
    expect_to_fit(tab)
  }

  expect tab.has_text(css(".best-seller"), widest_name)
}

test "random presses don't break the page, early or late in a game" {
  set_time_limit(2m)
  tab = open_game(play_until(2, :expects_both_blights, each(1, 9, 18, 29)))
  tab.run_random_steps(40)
}

test "random presses don't break the page while an order can be filled" {
  set_time_limit(2m)
  open_game(wedding_game(29)).run_random_steps(40)
}

test "a question's heading doesn't run into the line below it" {
  set_time_limit(2m)
  tab = open_after([], month: 30)
  for target in ["Count the coins", "Dig up", "New game"] {
    tab.click(target)
    expect not tab.bounding_box(css("dialog h2")).overlaps(tab.bounding_box(css("dialog p")))
    tab.press("escape")
  }
}
