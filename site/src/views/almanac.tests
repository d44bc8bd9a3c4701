import test_tabs { css }

import ../testing/games { wedding_game }
import ../testing/gardener { play_until }
import ../testing/page { open_after, open_game }

with test_tabs

test "each month's takings can be read without a mouse" {
  tab = open_after([:taste(0), :end_month, :taste(1), :sell(0, :mina), :sell(1, :ravi)])
  tab.press_in("Takings", "enter")
  expect tab.is_visible("Month 1: 0 coins") and tab.is_visible("Month 2: 30 coins")
  expect not tab.is_visible("Month 3: 0 coins")
}

// Months 2 and 27 show every kind of weather between them.
test "whatever a tooltip tells only the mouse is written in the almanac too" {
  set_time_limit(2m)
  tab = open_game(play_until(1, :expects_both_blights, each(2, 27)))
  var unwritten = "[data-tip]:not(button, a)"
  for topic in Topic.all {
    tab.press_in(topic.label, "enter")
    for line in tab.texts(css(".almanac li")) { unwritten += ":not([data-tip=\"{line}\"])" }
  }

  for topic in Topic.all {
    tab.press_in(topic.label, "enter")
    expect tab.count(css("[data-tip]")) > 0
    expect tab.count(css(unwritten)) == 0
  }
}

test "the total taken includes what was spent on clearing two beds" {
  game = play_until(1, :expects_both_blights, 12)
  tab = open_game(game)
  tab.click("Takings")
  expect tab.is_visible("Coins taken each month: {game.coins + 160} in all, before spending.")
}

test "takings count deliveries and the prize, and the chart's scale grows to fit them" {
  tab = open_game(wedding_game(29))
  tab.click("Takings")
  expect tab.texts(css(".takings [text-anchor=end]")) == ["0", "80", "160", "240"]
  tab.click(css(".deliver"))
  tab.click("Back to the garden")
  expect tab.texts(css(".figures li"))[26..]
    == ["Month 27: 60 coins", "Month 28: 0 coins", "Month 29: 260 coins"]
  expect tab.is_visible("Coins taken each month: 390 in all, before spending.")
  expect tab.texts(css(".takings [text-anchor=end]")) == ["0", "100", "200", "300"]
  expect [27, 29].filter_map(month => tab.attribute(css(".month-{month}"), "height"))
    == ["24", "104"]
}

test "a variety's earnings count its deliveries, without the prize" {
  var game = wedding_game(29)
  game.play(:deliver(5))
  tab = open_game(game)
  tab.click("Your varieties")
  expect tab.texts(css(".almanac tbody tr > :last-child")) == ["0", "0", "0", "0", "0", "10", "180"]
}

test "the guide gives each feast's terms" {
  expect open_after([]).texts(css(".about-feasts li")) == [
    "Birthday: 12 hands in months 2 to 9, for a prize of 50.",
    "Festival: 12 hands in months 10 to 18, for a prize of 100.",
    "Wedding: 18 hands in months 19 to 30, for a prize of 200.",
  ]
}

test "the guide explains tips" {
  tab = open_after([])
  expect tab.has_text(css(".about-tips"), "five stars, they add a tip of 20 coins")
  expect tab.has_text(css(".about-tips"), "same sweetness, starch and seeds, whatever its name")
}
