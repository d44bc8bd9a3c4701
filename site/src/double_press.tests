import test_tabs { BoundingBox, BrowserTab, css, wait }

import ./rules/game { Game }
import ./testing/games { game_after, the_end, two_untasted_bananas, wedding_game }
import ./testing/gardener { play_until }
import ./testing/page { Pointer, open_after, open_game, press_at, saved_game }

with test_tabs

// First come the tests of the month's button.

test "a double click does just what a single one does, in every kind of month" {
  set_time_limit(2m)
  (game, date, button, dialogs) = each<(Game, Text, Text, List<Text>)>(
    (Game(0), "February, month 2", "Next month", []),
    (
      game_after([], month: 9),
      "October, month 10",
      "Next month",
      ["Yellow Spot came with the rain"],
    ),
    (game_after([], month: 29), "June, month 30", "Count the coins", []),
    (play_until(3, :expects_both_blights, 29), "June, month 30", "Count the coins", []),
    (game_after([], month: 30), "June, month 30", "Count the coins", ["End the game now?"]),
  )

  tab = open_game(game)
  tab.double_click(css(".next"))
  expect saved_game(tab).month == min(game.month + 1, 30)
  expect tab.texts(css("dialog h2")) == dialogs
  tab.press("escape")
  expect tab.texts(css(".date")) == ["{date} of 30"] and tab.is_visible(button)
}

// Presses the spot where the month's button is, even if a dialog now covers it.
fn press_the_months_spot(tab: BrowserTab, pointer: Pointer) {
  button = tab.bounding_box(css(".next"))
  press_at(tab, pointer, button.x + 20.0, button.y + 20.0)
}

test "two clicks or taps in under half a second are one press, whatever the first one opens" {
  set_time_limit(2m)
  (month, dialogs) = each((1, 0), (9, 1), (29, 0), (30, 1), (the_end, 1))
  pointer = each(Pointer.all)
  tab = open_after([], month: month)
  press_the_months_spot(tab, pointer)
  after_one = saved_game(tab)
  wait(499ms)
  press_the_months_spot(tab, pointer)
  expect after_one.month == min(month + 1, 30) and saved_game(tab) == after_one
  expect tab.count(css("dialog")) == dialogs
}

test "half a second is counted from the latest click, even one that was ignored" {
  tab = open_after([])
  for (gap, month) in [(0ms, 2), (499ms, 2), (499ms, 2), (500ms, 3), (1s, 4), (1ms, 4)] {
    wait(gap)
    tab.click("Next month")
    expect saved_game(tab).month == month
  }
}

test "a click that comes a second after a double click ends another month" {
  tab = open_after([])
  tab.double_click("Next month")
  wait(1s)
  tab.click("Next month")
  expect tab.texts(css(".date")) == ["March, month 3 of 30"]
}

test "each press of a key counts, even just after a click" {
  key = each("n", "enter", "space")
  tab = open_after([])
  tab.click("Next month")
  for _ in 0..2 { tab.press(key) }
  expect tab.texts(css(".date")) == ["April, month 4 of 30"]
}

test "after a double press, Escape or a later click outside still closes the ending" {
  set_time_limit(2m)
  pointer = each(Pointer.all)
  tab = open_after([], month: the_end)
  for _ in 0..2 { press_the_months_spot(tab, pointer) }
  expect tab.count(css("dialog")) == 1
  if each(true, false) {
    tab.press("escape")
  } else {
    wait(1s)
    press_the_months_spot(tab, pointer)
  }

  expect tab.count(css("dialog")) == 0
}

test "a double click on the last yes leaves the ending open" {
  tab = open_after([], month: 30)
  tab.press("n")
  tab.double_click("End the game")
  expect tab.is_visible("The land goes to someone else")
}

test "a second click is part of the press even at the far end of the month's button" {
  set_time_limit(2m)
  is_over = each(false, true)
  tab = open_after([], month: if is_over { the_end } else { 1 })
  tab.resize(1280, 650)
  button = tab.bounding_box(if is_over { "See the result" } else { "Next month" })
  (x, y) = (button.x + 5.0, button.y + button.height / 2.0)
  expect button.width > 105.0
  press_at(tab, :mouse, x, y)
  wait(200ms)
  press_at(tab, :mouse, x + 100.0, y)
  if is_over {
    expect tab.is_visible("The land goes to someone else")
    wait(1s)
    press_at(tab, :mouse, x + 100.0, y)
    expect tab.count(css("dialog")) == 0
  } else {
    expect tab.texts(css(".date")) == ["February, month 2 of 30"]
  }
}

// The rest are of any button that opens a dialog.

test "a double click that slips on New game doesn't answer its question" {
  set_time_limit(2m)
  (pointer, gap, slip) = each<(Pointer, Duration, F64)>(
    (:mouse, 200ms, 0.0),
    (:finger, 490ms, 0.0),
    (:mouse, 200ms, 3.0),
  )
  game = two_untasted_bananas()
  tab = open_game(game)
  tab.resize(1280, 650)
  button = tab.bounding_box("New game")
  (x, y) = (button.x + 5.0, button.y + button.height / 2.0)
  press_at(tab, pointer, x, y)
  wait(gap)
  press_at(tab, pointer, x + slip, y)
  expect saved_game(tab) == game and tab.is_visible("Start over in a new valley?")

  // That spot is on Start over.
  wait(1s)
  press_at(tab, pointer, x + slip, y)
  expect saved_game(tab).month == 1
}

test "a double click that slips on Taste leaves the variety to be named, and Escape still closes" {
  set_time_limit(2m)
  tab = open_game(two_untasted_bananas())
  tab.resize(1280, 650)
  tab.hover("Taste bed 5")
  button = tab.bounding_box("Taste bed 5")
  (x, y) = (button.x + 5.0, button.y + button.height / 2.0)
  pointer = each(Pointer.all)
  press_at(tab, pointer, x, y)
  wait(200ms)
  press_at(tab, pointer, x, y)
  expect tab.count(css("dialog")) == 1
  tab.type("You bred it, so you name it", "Big Mike")
  tab.press("escape")
  expect tab.count(css("dialog")) == 0 and tab.texts(css("#bed-5 b")) == ["Big Mike"]
}

test "quick clicks on the drops of two beds water both" {
  tab = open_game(two_untasted_bananas())
  tab.click("Next month")
  tab.click("Water bed 1")
  wait(200ms)
  tab.click("Water bed 2")
  expect tab.texts(css(".barrel")) == ["1 can of water left"]
}

// Every button that opens a dialog, each with a game and the presses that lead up to it. Add any
// new one here.
fn each_opener() -> (Game, List<Text>, Text) {
  each<(Game, List<Text>, Text)>(
    (two_untasted_bananas(), [], "Taste bed 5"),
    (two_untasted_bananas(), [], "Seed tray (1)"),
    (Game(0), [], "Cross"),
    (Game(0), ["Cross"], "Pollinate"),
    (Game(0), [], "Dig up"),
    (Game(0), [], "New game"),
    (wedding_game(29), [], css(".deliver")),
    (wedding_game(29), [css("#bed-6 .plot")], "Deliver to Tomas's wedding"),
    (game_after([], month: 9), [], "Next month"),
    (game_after([], month: 30), [], "Count the coins"),
    (game_after([], month: 30), ["Count the coins"], "End the game"),
    (game_after([], month: the_end), [], "See the result"),
  )
}

// Where a button is, once it has been scrolled to and has stopped moving.
fn settled_box(tab: BrowserTab, target: Str) -> BoundingBox {
  tab.hover(target)
  wait(1s)
  tab.bounding_box(target)
}

fn state_of(tab: BrowserTab) -> (Game, List<Text>, Text) {
  (saved_game(tab), tab.texts(css("dialog")), tab.name_of(css(":focus")))
}

test "whichever button opens a dialog, a second press on or near that spot does nothing" {
  set_time_limit(2m)
  (game, steps, opener) = each_opener()
  (pointer, width, height) = each<(Pointer, Int, Int)>((:mouse, 1280, 650), (:finger, 390, 844))
  tab = open_game(game)
  tab.set_reduced_motion(true)
  tab.resize(width, height)
  for step in steps { tab.click(step) }
  button = settled_box(tab, opener)
  (x, y) = (button.x + button.width / 2.0, button.y + button.height / 2.0)
  press_at(tab, pointer, x, y)
  expect tab.count(css("dialog")) == 1
  after_one = state_of(tab)
  for (gap, right, down) in [(200ms, 25.0, -25.0), (200ms, -3.0, 0.0), (99ms, 0.0, 0.0)] {
    wait(gap)
    press_at(tab, pointer, x + right, y + down)
    expect state_of(tab) == after_one
  }
}

test "a click outside still closes a dialog half a second later, or at once from elsewhere" {
  set_time_limit(2m)
  (gap, distance) = each((500ms, 0.0), (0ms, 60.0))
  tab = open_game(Game(0))
  button = settled_box(tab, "Taste bed 1")
  (x, y) = (button.x + 5.0, button.y + 5.0)
  for _ in 0..2 { press_at(tab, :mouse, x, y) }
  expect tab.count(css("dialog")) == 1
  wait(gap)
  press_at(tab, :mouse, x, y + distance)
  expect tab.count(css("dialog")) == 0
}

test "a key answers a dialog at once, even just after a press that was dropped" {
  set_time_limit(2m)
  tab = open_game(Game(0))
  button = settled_box(tab, "Taste bed 1")
  for _ in 0..2 { press_at(tab, :mouse, button.x + 5.0, button.y + 5.0) }
  expect tab.count(css("dialog")) == 1
  tab.press(each("enter", "space", "escape"))
  expect tab.count(css("dialog")) == 0
}
