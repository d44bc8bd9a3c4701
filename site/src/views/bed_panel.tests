import test_tabs { BrowserTab, css }

import ../rules/game { Game }
import ../rules/moves { Move }
import ../testing/games { first_harvest }
import ../testing/gardener { play_until }
import ../testing/page { beads_in, open_after, open_game, select_bed }

with test_tabs

test "the panel shows the selected plant's sets" {
  tab = open_after([])
  select_bed(tab, 3)
  expect tab.texts(css(".bed-panel h2")) == ["Old Stony"]
  expect tab.texts(css(".set-cards b, .set-cards small"))
    == ["Stone", "sweet 1", "starch 9", "Moss", "sweet 3", "starch 3"]
  expect tab.is_disabled("Side shoot") and tab.is_visible("It needs water first.")
}

test "side shoots fill the empty beds, from either end" {
  tab = open_after([])
  tab.click("Side shoot")
  select_bed(tab, 6)
  expect tab.texts(css(".move b")) == ["Copy Elephant Horn", "Copy Red Aunty"]
  tab.click("Copy Red Aunty")
  expect tab.texts(css("#bed-5 .bead")) == ["H", "N"]
  expect tab.texts(css("#bed-6 .bead")) == ["T", "P", "L", "R"]
  select_bed(tab, 2)
  expect tab.is_disabled("Side shoot") and tab.is_visible("There's no empty bed.")
}

test "digging asks first only for the last plant of a variety" {
  tab = open_after([:plant_shoot(0, 4)])
  tab.click("Dig up")
  expect tab.texts(css("#bed-1 b")) == ["Empty bed"]
  select_bed(tab, 5)
  tab.click("Dig up")
  tab.click("Keep it")
  expect tab.texts(css("#bed-5 b")) == ["Honey Finger"]
  tab.click("Dig up")
  tab.click("Dig it up")
  expect tab.is_disabled("Buy Honey Finger for 250")
}

test "the forager brings back a lost ancestor for 250 coins" {
  var game = play_until(0, :plants_only_clones, 12)
  game.play(:dig_up(0))
  tab = open_game(game)
  tab.click("Buy Old Stony for 250")
  expect tab.texts(css("#bed-1 b")) == ["Old Stony"]
  expect tab.texts(css(".savings b")) == ["{game.coins - 250}"]
}

test "an overgrown bed can't be cleared without the money" {
  tab = open_after([])
  select_bed(tab, 7)
  expect tab.is_disabled("Clear it for 80 coins") and tab.is_visible("You haven't enough coins.")
}

test "clearing opens just the chosen bed, for 80 coins" {
  var game = Game(0)
  while game.coins < 80 {
    game.play(:end_month)
    for move in [Move.water(0), :taste(0), :sell(0, :mina)] {
      if game.refusal(move) is none { game.play(move) }
    }
  }

  // Mina has now bought four bunches, at 24 coins each.
  tab = open_game(game)
  select_bed(tab, 8)
  tab.click("Clear it for 80 coins")
  expect tab.texts(css(".savings b, #bed-7 b, #bed-8 b")) == ["16", "Overgrown", "Empty bed"]
}

test "a seedling is offered by its guessed flavor, and not by the real one" {
  // Silk Tusk, the first of these, turns out to have sweetness 3.
  tab = open_after([:cross(0, 1)])
  select_bed(tab, 5)
  expect tab.texts(css(".move small"))[..3]
    == ["About sweet 4, starch 7", "About sweet 5, starch 8", "About sweet 6, starch 6"]
}

test "digging up the last of a seedless variety warns that it ends there" {
  tab = open_after(first_harvest)
  select_bed(tab, 5)
  tab.click("Dig up")
  expect tab.is_visible("It has no seeds, so this variety ends here.")
}

test "digging up the last of a fertile seedling warns that it can't breed, and can be undone" {
  tab = open_after([:water(2), :cross(0, 2), :plant_seedling(5, 4)])
  select_bed(tab, 5)
  tab.click("Dig up")
  expect tab.texts(css("dialog h2, dialog p"))
    == ["Dig up your last Sunday Parrot?", "You won't be able to breed from it again."]
  tab.click("Dig it up")
  expect tab.texts(css("#bed-5 b")) == ["Empty bed"]
  tab.click("Undo")
  expect tab.texts(css("#bed-5 b")) == ["Sunday Parrot"]
}

test "digging up the last of an ancestor warns of its resistance" {
  tab = open_after([])
  tab.click("Dig up")
  expect tab.has_text(css("dialog"), "It may hold a resistance that nothing else has.")
}

test "the panel says whether a plant has seeds and can breed" {
  (bed, summary) = each((2, "4 sets: seedy, can breed"), (5, "3 sets: seedless, can't breed"))
  tab = open_after(first_harvest)
  select_bed(tab, bed)
  expect tab.texts(css(".bed-panel .trait")) == [summary]
}

fn beads_on(tab: BrowserTab, button: Str) -> Text { beads_in(tab, ".move[aria-label='{button}']") }

test "each seedling is offered with its own sets, and their shields once they're known" {
  (month, clay) = each((1, "Clay"), (19, "Clay (Black Streak)"))
  tab = open_after([:cross(0, 1)], month: month)
  select_bed(tab, 5)
  expect beads_on(tab, "Plant Silk Tusk") == "Nectar, Flour, {clay}"
  expect beads_on(tab, "Plant Sunday Parrot") == "Nectar, Flour, Yam"
  expect beads_on(tab, "Plant Temple Lantern") == "Honey, Flour, Butter"
}

test "the forager offers each lost ancestor with its own sets and shields" {
  tab = open_after([:dig_up(1), :dig_up(2)], month: 19)
  select_bed(tab, 5)
  expect beads_on(tab, "Buy Old Stony for 250") == "Stone, Moss (Yellow Spot)"
  expect beads_on(tab, "Buy Elephant Horn for 250") == "Flour, Butter, Yam, Clay (Black Streak)"
}

test "each side shoot is offered with its parent's sets and shields" {
  tab = open_after([], month: 19)
  select_bed(tab, 5)
  expect beads_on(tab, "Copy Honey Finger") == "Honey, Nectar"
  expect beads_on(tab, "Copy Elephant Horn") == "Flour, Butter, Yam, Clay (Black Streak)"
  expect beads_on(tab, "Copy Old Stony") == "Stone, Moss (Yellow Spot)"
  expect beads_on(tab, "Copy Red Aunty") == "Toffee, Plum, Lime, Reed"
}
