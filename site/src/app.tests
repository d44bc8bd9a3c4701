import test_tabs { css }

import ./helpers { first_harvest, open_after, open_game, select_bed }
import ./rules/gardener { play_until }

with test_tabs

test "a full garden fits a phone, where choosing a bed brings its buttons into view" {
  tab = open_game(play_until(1, :expects_both_blights, 12))
  tab.resize(360, 780)
  expect not tab.overflows_horizontally(css("html"))
  select_bed(tab, 1)
  buttons = tab.bounding_box(css(".moves"))
  expect buttons.y + buttons.height <= 780.0
  tab.click("Cross")
  expect not tab.overflows_horizontally(css("dialog"))
}

const widest_name = "WWWWWWWWWWWWWWWWWW"

test "a long name doesn't push a partner's sets off a phone's screen" {
  tab = open_after(first_harvest + [:rename(4, widest_name)])
  tab.resize(360, 780)
  tab.click("Cross")
  expect not tab.overflows_horizontally(css("dialog"))
}

test "random presses don't break the page, early or late in a game" {
  set_time_limit(2m)
  tab = open_game(play_until(2, :expects_both_blights, each(1, 9, 18, 29)))
  tab.run_random_steps(40)
}
