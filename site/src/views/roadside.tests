import test_tabs { css }

import ../helpers { first_harvest, open_after, select_bed }

with test_tabs

test "customers say what they wish for, and are offered nothing that hasn't been tasted" {
  tab = open_after([])
  expect tab.texts(css(".who b")) == ["Farid", "Tomas", "Ravi", "Devi"]
  expect tab.texts(css("#buyer-farid .wish")) == ["sweet 8, starch 5"]
  expect tab.count(css(".sell")) == 0
}

test "a sale pays what its button said, once" {
  tab = open_after([:taste(0), :end_month, :taste(1)])

  // Honey Finger is a point from Mina's wish, and seeds cost it two stars: 6 hands at 4 coins.
  expect tab.texts(css("#buyer-mina .sell > *")) == ["Sell Honey Finger", "★★★☆☆ 24 coins"]
  tab.double_click(css("#buyer-mina .sell"))
  expect tab.texts(css(".savings p")) == ["24 of 1,500 coins"]
  expect tab.attribute(css(".savings progress"), "value") == "24"
  expect tab.texts(css("#buyer-mina .bubble > *")) == ["Tasty, but those seeds!", "★★★☆☆ +24"]
  expect tab.count(css("#bed-1 .hand")) == 0
  expect tab.texts(css("#buyer-ravi .sell b")) == ["Sell Elephant Horn"]
  tab.click("Undo")
  expect tab.texts(css(".savings b")) == ["0"] and tab.count(css("#bed-1 .hand")) == 6
}

test "the panel can sell a customer a bunch that isn't their favorite" {
  tab = open_after([:taste(0), :end_month, :taste(1)])
  select_bed(tab, 2)
  tab.click(css(".offers b", text: "Sell to Mina"))
  expect tab.texts(css(".savings b")) == ["6"]
  expect tab.count(css("#bed-1 .hand")) == 6 and tab.count(css("#bed-2 .hand")) == 0
}

test "the stall's sign changes with the first taste of a seedless banana" {
  tab = open_after(first_harvest)
  expect tab.texts(css(".slogan")) == ["Mind your teeth"]
  tab.click("Taste bed 5")
  tab.click("Back to the garden")
  expect tab.texts(css(".slogan")) == ["Now seedless!"]
}

test "the panel shows each customer's own offer" {
  tab = open_after([:taste(0), :end_month])
  expect tab.texts(css(".offers b"))
    == ["Sell to Ravi", "Sell to Leela", "Sell to Mina", "Sell to Tomas"]
  expect tab.texts(css(".offers .price"))
    == ["★☆☆☆☆ 6 coins", "★☆☆☆☆ 6 coins", "★★★☆☆ 24 coins", "★☆☆☆☆ 6 coins"]
}
