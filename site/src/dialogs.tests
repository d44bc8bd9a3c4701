import test_tabs { BoundingBox, BrowserTab, css, wait }

import ./rules/game { Game }
import ./testing/games { game_after, the_end, two_untasted_bananas, wedding_game }
import ./testing/page { Pointer, open_game, press_at, saved_game }

with test_tabs

test "a double click that slips on New game doesn't answer its question" {
  set_time_limit(2m)
  (pointer, gap, slip) = each<(Pointer, Duration, F64)>(
    (:mouse, 200ms, 0.0),
    (:finger, 490ms, 0.0),
    (:mouse, 200ms, 3.0),
  )
  game = two_untasted_bananas()
  tab = open_game(game)
  tab.resize(1280, 650)
  button = tab.bounding_box("New game")
  (x, y) = (button.x + 5.0, button.y + button.height / 2.0)
  press_at(tab, pointer, x, y)
  wait(gap)
  press_at(tab, pointer, x + slip, y)
  expect saved_game(tab) == game and tab.is_visible("Start over in a new valley?")

  // That spot is on Start over.
  wait(1s)
  press_at(tab, pointer, x + slip, y)
  expect saved_game(tab).month == 1
}

test "a double click that slips on Taste leaves the variety to be named, and Escape still closes" {
  set_time_limit(2m)
  tab = open_game(two_untasted_bananas())
  tab.resize(1280, 650)
  tab.hover("Taste bed 5")
  button = tab.bounding_box("Taste bed 5")
  (x, y) = (button.x + 5.0, button.y + button.height / 2.0)
  pointer = each(Pointer.all)
  press_at(tab, pointer, x, y)
  wait(200ms)
  press_at(tab, pointer, x, y)
  expect tab.count(css("dialog")) == 1
  tab.type("You bred it, so you name it", "Big Mike")
  tab.press("escape")
  expect tab.count(css("dialog")) == 0 and tab.texts(css("#bed-5 b")) == ["Big Mike"]
}

test "quick clicks on the drops of two beds water both" {
  tab = open_game(two_untasted_bananas())
  tab.click("Next month")
  tab.click("Water bed 1")
  wait(200ms)
  tab.click("Water bed 2")
  expect tab.texts(css(".barrel")) == ["1 can of water left"]
}

// Every button that opens a dialog, each with a game and the presses that lead up to it.
fn each_opener() -> (Game, List<Text>, Text) {
  each<(Game, List<Text>, Text)>(
    (two_untasted_bananas(), [], "Taste bed 5"),
    (two_untasted_bananas(), [], "Seed tray (1)"),
    (Game(0), [], "Cross"),
    (Game(0), ["Cross"], "Pollinate"),
    (Game(0), [], "Dig up"),
    (Game(0), [], "New game"),
    (wedding_game(29), [], css(".deliver")),
    (wedding_game(29), [css("#bed-6 .plot")], "Deliver to Tomas's wedding"),
    (game_after([], month: 9), [], "Next month"),
    (game_after([], month: 30), [], "Count the coins"),
    (game_after([], month: 30), ["Count the coins"], "End the game"),
    (game_after([], month: the_end), [], "See the result"),
  )
}

// Where a button is, once it has been scrolled to and has stopped moving.
fn settled_box(tab: BrowserTab, target: Str) -> BoundingBox {
  tab.hover(target)
  wait(1s)
  tab.bounding_box(target)
}

fn state_of(tab: BrowserTab) -> (Game, List<Text>, Text) {
  (saved_game(tab), tab.texts(css("dialog")), tab.name_of(css(":focus")))
}

test "whichever button opens a dialog, a second press on or near that spot does nothing" {
  set_time_limit(2m)
  (game, steps, opener) = each_opener()
  (pointer, width, height) = each<(Pointer, Int, Int)>((:mouse, 1280, 650), (:finger, 390, 844))
  tab = open_game(game)
  tab.set_reduced_motion(true)
  tab.resize(width, height)
  for step in steps { tab.click(step) }
  button = settled_box(tab, opener)
  (x, y) = (button.x + button.width / 2.0, button.y + button.height / 2.0)
  press_at(tab, pointer, x, y)
  expect tab.count(css("dialog")) == 1
  after_one = state_of(tab)
  for (gap, right, down) in [(200ms, 25.0, -25.0), (200ms, -3.0, 0.0), (99ms, 0.0, 0.0)] {
    wait(gap)
    press_at(tab, pointer, x + right, y + down)
    expect state_of(tab) == after_one
  }
}

test "a click outside still closes a dialog half a second later, or at once from elsewhere" {
  set_time_limit(2m)
  (gap, distance) = each((500ms, 0.0), (0ms, 60.0))
  tab = open_game(Game(0))
  button = settled_box(tab, "Taste bed 1")
  (x, y) = (button.x + 5.0, button.y + 5.0)
  for _ in 0..2 { press_at(tab, :mouse, x, y) }
  expect tab.count(css("dialog")) == 1
  wait(gap)
  press_at(tab, :mouse, x, y + distance)
  expect tab.count(css("dialog")) == 0
}

test "a key answers a dialog at once, even just after a press that was dropped" {
  set_time_limit(2m)
  tab = open_game(Game(0))
  button = settled_box(tab, "Taste bed 1")
  for _ in 0..2 { press_at(tab, :mouse, button.x + 5.0, button.y + 5.0) }
  expect tab.count(css("dialog")) == 1
  tab.press(each("enter", "space", "escape"))
  expect tab.count(css("dialog")) == 0
}
