import test_tabs { BrowserTab, css, wait }

import ../helpers { open_after, open_game }
import ../rules/gardener { play_until }

with test_tabs

fn date(tab: BrowserTab) -> Text { tab.texts(css(".date"))[0] }

test "a double click ends one month, and so does a later click or each press of N" {
  tab = open_after([])
  tab.double_click("Next month")
  expect date(tab) == "February, month 2 of 30"
  wait(1s)
  tab.click("Next month")
  expect date(tab) == "March, month 3 of 30"
  for _ in 0..2 { tab.press("n") }
  expect date(tab) == "May, month 5 of 30"
  for _ in 5..9 { tab.press("n") }
  wait(1s)
  tab.double_click("Next month")
  expect tab.is_visible("Yellow Spot came with the rain")
  tab.press("escape")
  expect date(tab) == "October, month 10 of 30"
}

test "a double click in month 29 leaves the last month to be played" {
  tab = open_game(play_until(3, :expects_both_blights, 29))
  tab.double_click("Next month")
  expect tab.count(css("dialog")) == 0
  expect date(tab) == "June, month 30 of 30" and tab.is_visible("Count the coins")
}
