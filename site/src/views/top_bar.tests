import test_tabs { BrowserTab, css, wait }

import ../testing/games { the_end }
import ../testing/gardener { play_until }
import ../testing/page { Pointer, open_after, open_game, press_at, saved_game }

with test_tabs

fn date(tab: BrowserTab) -> Text { tab.texts(css(".date"))[0] }

test "a double click ends one month, and so does a later click or each press of N" {
  tab = open_after([])
  tab.double_click("Next month")
  expect date(tab) == "February, month 2 of 30"
  wait(1s)
  tab.click("Next month")
  expect date(tab) == "March, month 3 of 30"
  for _ in 0..2 { tab.press("n") }
  expect date(tab) == "May, month 5 of 30"
  for _ in 5..9 { tab.press("n") }
  wait(1s)
  tab.double_click("Next month")
  expect tab.is_visible("Yellow Spot came with the rain")
  tab.press("escape")
  expect date(tab) == "October, month 10 of 30"
}

test "a double click in month 29 leaves the last month to be played" {
  tab = open_game(play_until(3, :expects_both_blights, 29))
  tab.double_click("Next month")
  expect tab.count(css("dialog")) == 0
  expect date(tab) == "June, month 30 of 30" and tab.is_visible("Count the coins")
}

// Presses the spot where the month's button is, even if a dialog now covers it.
fn press_its_spot(tab: BrowserTab, pointer: Pointer) {
  button = tab.bounding_box(css(".next"))
  press_at(tab, pointer, button.x + 20.0, button.y + 20.0)
}

test "a double click does just what a single one does, in every kind of month" {
  set_time_limit(2m)
  (month, dialogs) = each((1, 0), (9, 1), (29, 0), (30, 1))
  tab = open_after([], month: month)
  tab.double_click(css(".next"))
  expect saved_game(tab).month == min(month + 1, 30)
  expect tab.count(css("dialog")) == dialogs
}

test "two clicks or taps in under half a second are one press, whatever the first one opens" {
  set_time_limit(2m)
  (month, dialogs) = each((1, 0), (9, 1), (29, 0), (30, 1), (the_end, 1))
  pointer = each(Pointer.all)
  tab = open_after([], month: month)
  press_its_spot(tab, pointer)
  after_one = saved_game(tab)
  wait(499ms)
  press_its_spot(tab, pointer)
  expect after_one.month == min(month + 1, 30) and saved_game(tab) == after_one
  expect tab.count(css("dialog")) == dialogs
}

test "half a second is counted from the latest click, even one that was ignored" {
  tab = open_after([])
  for (gap, month) in [(0ms, 2), (499ms, 2), (499ms, 2), (500ms, 3), (1s, 4), (1ms, 4)] {
    wait(gap)
    tab.click("Next month")
    expect saved_game(tab).month == month
  }
}

test "each press of a key counts, even just after a click" {
  key = each("n", "enter", "space")
  tab = open_after([])
  tab.click("Next month")
  for _ in 0..2 { tab.press(key) }
  expect date(tab) == "April, month 4 of 30"
}

test "after a double press, Escape or a later click outside still closes the ending" {
  set_time_limit(2m)
  pointer = each(Pointer.all)
  tab = open_after([], month: the_end)
  for _ in 0..2 { press_its_spot(tab, pointer) }
  expect tab.count(css("dialog")) == 1
  if each(true, false) {
    tab.press("escape")
  } else {
    wait(1s)
    press_its_spot(tab, pointer)
  }

  expect tab.count(css("dialog")) == 0
}

test "a double click on the last yes leaves the ending open" {
  tab = open_after([], month: 30)
  tab.press("n")
  tab.double_click("End the game")
  expect tab.is_visible("The land goes to someone else")
}

test "a second click is part of the press even at the far end of the month's button" {
  set_time_limit(2m)
  is_over = each(false, true)
  tab = open_after([], month: if is_over { the_end } else { 1 })
  tab.resize(1280, 650)
  button = tab.bounding_box(if is_over { "See the result" } else { "Next month" })
  (x, y) = (button.x + 5.0, button.y + button.height / 2.0)
  expect button.width > 105.0
  press_at(tab, :mouse, x, y)
  wait(200ms)
  press_at(tab, :mouse, x + 100.0, y)
  if is_over {
    expect tab.is_visible("The land goes to someone else")
    wait(1s)
    press_at(tab, :mouse, x + 100.0, y)
    expect tab.count(css("dialog")) == 0
  } else {
    expect date(tab) == "February, month 2 of 30"
  }
}
