import test_tabs { css }

import ../testing/page { open_after }

with test_tabs

test "the garden begins with four wild plants, two empty beds and two overgrown ones" {
  tab = open_after([])
  expect tab.texts(css(".tag b")) == [
    "Honey Finger", "Elephant Horn", "Old Stony", "Red Aunty", "Empty bed", "Empty bed",
    "Overgrown", "Overgrown",
  ]
  expect tab.texts(css("#bed-2 .bead")) == ["F", "B", "Y", "C"]
  expect tab.count(css("#bed-1 .hand")) == 6 and tab.count(css("#bed-3 .hand")) == 0
}

test "a dry plant grows again once it's watered" {
  tab = open_after([])
  expect tab.texts(css("#bed-3 small")) == ["Too dry to grow"]
  tab.click("Water bed 3")
  expect tab.texts(css("#bed-3 small")) == ["Ripe in 2 months"]
  expect tab.count(css("#bed-3 .drop.full")) == 2
  expect tab.texts(css(".barrel")) == ["2 cans of water left"]
  tab.click("Next month")
  expect tab.texts(css("#bed-3 small")) == ["Ripe in 1 month"]
  expect tab.texts(css(".date")) == ["February, month 2 of 30"]
  expect tab.texts(css(".forecast span")) == ["Fair now", "Rain next"]
}

test "watering twice wastes no can, and an empty barrel says so" {
  tab = open_after([])
  tab.double_click("Water bed 1")
  expect tab.is_visible("The soil is soaked already.")
  for bed in 2..=4 { tab.click("Water bed {bed}") }
  expect tab.is_visible("The barrel is empty until next month.")
  expect tab.count(css(".bed .drop.full")) == 7
}
