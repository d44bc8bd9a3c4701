import test_tabs { css }

import ./testing/page { open_after }

test "the keys work in the garden, but not behind a dialog" with test_tabs {
  tab = open_after([])
  tab.press("a")
  expect tab.texts(css(".bed-panel h2")) == ["An overgrown bed"]
  for key in ["d", "w", "d", "w", "u"] { tab.press(key) }
  expect tab.count(css("#bed-1 .drop.full")) == 2 and tab.count(css("#bed-2 .drop.full")) == 1
  for key in ["n", "t", "n"] { tab.press(key) }
  expect tab.is_visible("You cut open Elephant Horn")
  tab.press("escape")
  expect tab.texts(css(".date")) == ["February, month 2 of 30"]
}

test "holding N ends just one month" with test_tabs {
  tab = open_after([])
  tab.key_down("n")
  for _ in 0..3 { tab.key_repeat("n") }
  tab.key_up("n")
  expect tab.texts(css(".date")) == ["February, month 2 of 30"]
}
