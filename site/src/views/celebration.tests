import test_tabs { css, wait }

import ../testing/games { birthday_game, wedding_game }
import ../testing/page { open_game, select_bed }

with test_tabs

test "only the delivery that fills an order is celebrated" {
  tab = open_game(birthday_game(6))
  tab.click(css(".deliver"))
  expect tab.count(css("dialog")) == 0
  wait(1s)
  select_bed(tab, 6)
  tab.click("Deliver to Ravi's birthday")
  expect tab.texts(css("dialog h2, .prize"))
    == ["A feast for Ravi's birthday!", "You filled the order, and win 50 coins."]
  tab.click("Back to the garden")
  expect tab.count(css("dialog")) == 0
}

test "a double click doesn't close the celebration, which fits a phone" {
  tab = open_game(wedding_game(29))
  tab.resize(360, 780)
  tab.double_click(css(".deliver"))
  expect tab.texts(css(".prize")) == ["You filled the order, and win 200 coins."]
  expect not tab.overflows_horizontally(css("dialog"))
}

test "Undo's key does nothing behind the celebration" {
  tab = open_game(wedding_game(29))
  tab.click(css(".deliver"))
  tab.press("u")
  expect tab.texts(css(".savings b, .prize b")) == ["390", "200 coins"]
}
