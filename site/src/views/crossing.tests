import test_tabs { css }

import ../testing/games { first_harvest }
import ../testing/page { beads_in, open_after, select_bed }

with test_tabs

test "the forecast counts the seedlings' sets for each partner" {
  tab = open_after([])
  tab.click("Cross")
  expect tab.is_checked(css("#partner-2"))
  expect tab.texts(css(".sum b")) == ["Half of 2 + half of 4 = 3 sets"]
  tab.click(css("#partner-3"))
  expect tab.texts(css(".sum b")) == ["Half of 2 + half of 2 = 2 sets"]
  expect tab.count(css("dialog .ring")) == 4 and tab.count(css(".odds")) == 0
}

test "the forecast gives the odds against each blight that has arrived" {
  tab = open_after([], month: 19)
  tab.click("Cross")
  expect tab.texts(css(".odds b")) == ["0%", "50%", "0%"]
  tab.click("Not now")
  select_bed(tab, 3)
  tab.click("Cross")
  expect tab.texts(css(".odds b")) == ["50%", "50%", "25%"]
}

test "a dry parent can be watered without leaving the cross" {
  tab = open_after([])
  tab.click("Cross")
  tab.click(css("#partner-3"))
  expect tab.is_disabled("Pollinate")
  tab.click("Water Old Stony")
  tab.click("Pollinate")
  expect tab.count(css(".seedling")) == 3
  expect tab.count(css(".seedling .bead")) == 6 and tab.has_text(css(".brood"), "From Old Stony")
}

test "there's no second cross in a month" {
  tab = open_after([:cross(1, 3)])
  tab.click("Cross")
  expect tab.is_disabled("Pollinate") and tab.is_visible("You've made this month's cross.")
}

test "the garden's only plant has nothing to be crossed with" {
  tab = open_after([:dig_up(1), :dig_up(2), :dig_up(3)])
  tab.click("Cross")
  expect tab.is_visible(
    "A cross takes two plants, and this is your only one. Its own side shoot would do."
  )
  expect tab.texts(css("dialog button")) == ["Not now"]
}

test "a seedless plant can't be either parent" {
  tab = open_after(first_harvest)
  tab.click("Cross")
  tab.click(css("#partner-5"))
  expect tab.is_disabled("Pollinate") and tab.count(css("dialog .ring")) == 0
  tab.press("escape")
  select_bed(tab, 5)
  expect tab.is_disabled("Cross") and tab.is_visible("Three sets can't be halved.")
}

test "the forecast says whether there will be seeds, and rings each likely flavor" {
  tab = open_after([])
  tab.click("Cross")
  expect tab.has_text(css(".sum"), "Seedless, and the end of its line.")
  tab.click(css("#partner-3"))
  expect tab.has_text(css(".sum"), "Seedy, but it can be a parent.")

  // Honey or Nectar, with Stone or Moss, averages 5 and 6, 6 and 3, 5 and 7, or 6 and 4.
  for (x, y) in [(174, 122), (202, 206), (174, 94), (202, 178)] {
    expect tab.count(css("dialog .ring[cx='{x}'][cy='{y}']")) == 1
  }
}

test "the forecast gives nothing away about a blight that hasn't come" {
  (month, odds) = each((9, 0), (10, 1), (18, 1))
  tab = open_after([], month: month)
  tab.click("Cross")
  expect tab.count(css(".odds b")) == odds
}

test "no can is asked for when the month's cross has been made" {
  tab = open_after([:cross(0, 1)])
  select_bed(tab, 3)
  tab.click("Cross")
  expect tab.texts(css(".dialog-buttons > *"))
    == ["You've made this month's cross.", "Pollinate", "Not now"]
}

test "the last can isn't asked for when both parents are dry" {
  tab = open_after([:end_month, :water(2), :water(3)])
  tab.click("Cross")
  tab.click(css("#partner-2"))
  expect tab.texts(css(".dialog-buttons > *"))
    == ["It needs more water than the barrel has.", "Pollinate", "Not now"]
  tab.click(css("#partner-4"))
  expect tab.texts(css(".dialog-buttons button")) == ["Water Honey Finger", "Pollinate", "Not now"]
}

test "each partner is shown with its own sets, and their shields once they're known" {
  (month, moss, clay) = each(
    (1, "Moss", "Clay"),
    (10, "Moss (Yellow Spot)", "Clay"),
    (19, "Moss (Yellow Spot)", "Clay (Black Streak)"),
  )
  tab = open_after([], month: month)
  tab.click("Cross")
  expect tab.texts(css(".partner b")) == ["Elephant Horn", "Old Stony", "Red Aunty"]
  expect [2, 3, 4].map(bed => beads_in(tab, ".partner:has(#partner-{bed})"))
    == ["Flour, Butter, Yam, {clay}", "Stone, {moss}", "Toffee, Plum, Lime, Reed"]
}

test "the plant that's being crossed is shown with its own sets" {
  tab = open_after([], month: 10)
  select_bed(tab, 3)
  tab.click("Cross")
  expect beads_in(tab, "dialog h2") == "Stone, Moss (Yellow Spot)"
}
