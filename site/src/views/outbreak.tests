import test_tabs { css, wait }

import ../testing/page { open_after, select_bed }

with test_tabs

test "a blight is rumored three months ahead, but its shield stays secret" {
  tab = open_after([], month: 6)
  expect tab.count(css(".rumor")) == 0
  for distance in ["3 months", "2 months", "1 month"] {
    wait(1s)
    tab.click("Next month")
    expect tab.texts(css(".rumor")) == ["Yellow Spot is {distance} away"]
    expect tab.count(css(".shield")) == 0
  }
}

test "Yellow Spot strikes a plant and its shoot alike, and spares Old Stony" {
  tab = open_after([:plant_shoot(0, 4), :taste(0)], month: 9)
  tab.click("Next month")
  expect tab.texts(css(".toll")) == ["It has struck 4 of your 5 plants."]
  expect tab.is_visible("Only the Moss set resists it, and that comes from Old Stony.")
  tab.click("See the damage")
  expect tab.texts(css("#bed-1 small, #bed-3 small, #bed-5 small"))
    == ["Ripe, 4 hands", "Ripe, 6 hands", "Ripe, 4 hands"]
  expect tab.count(css("#bed-5 .hand")) == 4
  expect tab.count(css("#bed-5 .spot")) > 0 and tab.count(css("#bed-3 .spot")) == 0
  expect tab.count(css(".bed .shield")) == 1 and tab.count(css("#bed-3 .shield")) == 1
  expect tab.is_visible("Catches Yellow Spot")
}

test "Black Streak needs another ancestor" {
  tab = open_after([], month: 18)
  tab.double_click("Next month")
  expect tab.is_visible("Only the Clay set resists it, and that comes from Elephant Horn.")
  expect tab.texts(css(".toll")) == ["It has struck 3 of your 4 plants."]
  tab.press("escape")
  select_bed(tab, 3)
  expect tab.texts(css(".bed-panel .trait"))
    == ["2 sets: seedy, can breed", "Resists Yellow Spot", "Catches Black Streak"]
  expect tab.texts(css(".bed:has(.against-yellow) b")) == ["Old Stony"]
  expect tab.texts(css(".bed:has(.against-black) b")) == ["Elephant Horn"]
  expect tab.count(css("#bed-3 .streak")) > 0 and tab.count(css("#bed-2 .streak")) == 0
}

test "a blighted bunch is offered, and paid for, by the hands that it has left" {
  tab = open_after([:taste(0)], month: 10)

  // Only Mina gives Honey Finger more than one star, which is a coin a hand.
  expect tab.texts(css(".who b"))[0] != "Mina"
  expect tab.texts(css(".buyer:first-child .price")) == ["★☆☆☆☆ 4 coins"]
  tab.click(css(".buyer:first-child .sell"))
  expect tab.texts(css(".savings b")) == ["4"]
}
