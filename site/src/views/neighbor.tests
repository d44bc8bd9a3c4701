import test_tabs { BrowserTab, css, wait }

import ../rules/moves { Move }
import ../testing/games { first_harvest, first_sale, game_after, play_all, the_end, wedding_game }
import ../testing/gardener { play_until }
import ../testing/page { open_after, open_game, saved_game, select_bed }

with test_tabs

test "doing just what Leela says leads to a seedless banana" {
  tab = open_after([])
  lessons: List<(Text, List<Text>)> = [
    ("press Taste", ["Taste bed 1", "Back to the garden"]),
    ("Sell the bunch", [css("#buyer-farid .sell")]),
    ("Cross it", ["Cross", "Pollinate", "Back to the garden"]),
    ("seed tray", ["Seed tray (3)", "Plant Silk Tusk", "Back to the garden"]),
    ("press Next month", ["Next month"]),
    ("Press its drops", ["Water bed 5", "Next month"]),
    ("side shoots", ["Side shoot", "Next month", "Taste bed 5"]),
  ]

  for (words, targets) in lessons {
    expect tab.has_text(css(".advice"), words)
    wait(1s)
    for target in targets { tab.click(target) }
  }

  expect tab.has_text(css(".note"), "Not one seed!")
}

test "she has words for a poor cross, a missing parent, a rumor and the end" {
  crop: List<Move> = [:cross(0, 3), :plant_seedling(4, 4)]
  (moves, month, words) = each<(List<Move>, Int, Text)>(
    ([:cross(1, 3)], 1, "That wasn't the seedling you need. You can cross again next month."),
    (
      [:dig_up(1), :dig_up(3)],
      1,
      "A seedless banana needs a parent with 4 sets. Pick an empty bed to see what you can get.",
    ),
    (
      crop,
      7,
      "They have Yellow Spot in the next valley. I wouldn't dig up any wild plants just now.",
    ),
    (
      crop,
      the_end,
      "That's the last of the chips. In another valley, other sets may hold the resistance.",
    ),
  )

  tab = open_after(first_sale + moves, month: month)
  expect tab.texts(css(".advice")) == [words]
}

test "she names the seedling that can stand in for a lost ancestor" {
  bred = first_sale + [:water(2), :cross(2, 0), :dig_up(2)]
  tab = open_after(bred, month: 10)
  expect tab.has_text(css(".advice"), "Silk Tusk, in your seed tray, is the parent")
}

test "she finds gravel in a first bunch only if it has seeds" {
  (bed, has_seeds) = each((0, true), (4, false))
  tab = open_after(first_harvest + [:taste(bed)])
  expect tab.has_text(css(".advice"), "Sell the bunch")
  expect tab.has_text(css(".advice"), "gravel") == has_seeds
}

test "she names the ancestor that has the missing resistance" {
  tab = open_game(play_until(0, :plants_only_clones, 10))
  expect tab.has_text(css(".advice"), "the Moss set")
  expect tab.has_text(css(".advice"), "sells Old Stony for 250")
}

test "she names the forager up to month 21, and then says that the fee is unlikely to pay" {
  lost = first_sale + [:dig_up(2)]
  tab = open_after(lost, month: 21)
  expect tab.has_text(css(".advice"), "the forager sells Old Stony for 250")
  for _ in 22..=25 {
    tab.press("n")
    expect tab.texts(css(".advice"))
      == ["The forager's fee is unlikely to pay this late. Sell what you have."]
  }

  for _ in 26..=30 {
    tab.press("n")
    expect tab.texts(css(".advice"))
      == ["It's too late to breed a new crop. Sell or deliver every bunch you can."]
  }
}

test "she speaks of delivering only until the wedding is filled" {
  tab = open_game(wedding_game(28, skipping: 27))
  for month in [28, 30] {
    expect tab.texts(css(".advice"))
      == ["It's too late to breed a new crop. Sell or deliver every bunch you can."]
    select_bed(tab, 6)
    tab.click("Deliver to Tomas's wedding")
    if month == 28 {
      for key in ["w", "n", "w", "n"] { tab.press(key) }
    }
  }

  tab.click("Back to the garden")
  expect tab.texts(css(".date, .tally b")) == ["June, month 30 of 30", "19 of 18 hands"]
  expect tab.texts(css(".advice"))
    == ["It's too late to breed a new crop. Sell every bunch you can."]
}

test "she still names a free parent in the tray in months 22 to 25" {
  bred = first_sale + [:water(2), :cross(0, 2), :dig_up(2)]
  tab = open_after(bred, month: 22)
  for _ in 22..=25 {
    expect tab.has_text(css(".advice"), "Sunday Parrot, in your seed tray, is the parent")
    tab.press("n")
  }

  expect tab.has_text(css(".advice"), "It's too late to breed a new crop.")
}

const blight_has_come = "Blight has come. Cross your seedy plants for three sets with every shield."

test "she speaks of your seedless plants only if you have one" {
  (bred, words) = each<(List<Move>, Text)>(
    ([], blight_has_come),
    ([:cross(0, 3)], blight_has_come),
    (
      [:cross(0, 3), :plant_seedling(4, 4)],
      "Your seedless plants can't breed their way out. Go back to the seedy ones, and cross for three sets with every shield.",
    ),
  )

  var game = game_after(bred, month: 10)
  play_all(edit game, first_sale)
  tab = open_game(game)
  expect tab.texts(css(".advice")) == [words]
}

// Sunday Parrot, which waits in the tray until this month, is the only plant with Moss.
fn plant_the_parent_in(month: Int) -> BrowserTab {
  bred = first_sale + [:water(2), :cross(0, 2), :dig_up(2)]
  var game = game_after(bred, month: month)
  game.play(:plant_seedling(5, 2))
  open_game(game)
}

test "she doesn't count on a parent that's planted in month 26" {
  tab = plant_the_parent_in(26)
  for _ in 26..=27 {
    expect tab.has_text(css(".advice"), "It's too late to breed a new crop.")
    tab.click("Water bed 3")
    tab.press("n")
  }
}

test "she counts on one that's planted in month 25, and it can be crossed in month 27" {
  tab = plant_the_parent_in(25)
  for month in 25..=27 {
    expect tab.texts(css(".advice")) == [blight_has_come]
    tab.click("Water bed 3")
    if month < 27 { tab.press("n") }
  }

  expect saved_game(tab).month == 27 and saved_game(tab).refusal(:cross(2, 1)) is none
}
