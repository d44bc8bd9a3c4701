import test_tabs { BrowserTab, css, wait }

import ./helpers { Pointer, open_game, press_at, saved_game }
import ./rules/tips { two_untasted_bananas }

with test_tabs

test "a double click that slips on New game doesn't answer its question" {
  set_time_limit(2m)
  (pointer, gap, slip) = each<(Pointer, Duration, F64)>(
    (:mouse, 200ms, 0.0),
    (:finger, 490ms, 0.0),
    (:mouse, 200ms, 3.0),
  )
  game = two_untasted_bananas()
  tab = open_game(game)
  tab.resize(1280, 650)
  button = tab.bounding_box("New game")
  (x, y) = (button.x + 5.0, button.y + button.height / 2.0)
  press_at(tab, pointer, x, y)
  wait(gap)
  press_at(tab, pointer, x + slip, y)
  expect saved_game(tab) == game and tab.is_visible("Start over in a new valley?")

  // That spot is on Start over.
  wait(1s)
  press_at(tab, pointer, x + slip, y)
  expect saved_game(tab).month == 1
}

test "a double click that slips on Taste leaves the variety to be named, and Escape still closes" {
  set_time_limit(2m)
  tab = open_game(two_untasted_bananas())
  tab.resize(1280, 650)
  tab.hover("Taste bed 5")
  button = tab.bounding_box("Taste bed 5")
  (x, y) = (button.x + 5.0, button.y + button.height / 2.0)
  pointer = each(Pointer.all)
  press_at(tab, pointer, x, y)
  wait(200ms)
  press_at(tab, pointer, x, y)
  expect tab.count(css("dialog")) == 1
  tab.type("You bred it, so you name it", "Big Mike")
  tab.press("escape")
  expect tab.count(css("dialog")) == 0 and tab.texts(css("#bed-5 b")) == ["Big Mike"]
}

test "quick clicks on the drops of two beds water both" {
  tab = open_game(two_untasted_bananas())
  tab.click("Next month")
  tab.click("Water bed 1")
  wait(200ms)
  tab.click("Water bed 2")
  expect tab.texts(css(".barrel")) == ["1 can of water left"]
}
