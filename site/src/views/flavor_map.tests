import test_tabs { BrowserTab, css }

import ../helpers { open_after }

with test_tabs

fn ring(tab: BrowserTab) -> List<Text> {
  ["cx", "cy"].filter_map(name => tab.attribute(css(".bed-panel .mark"), name))
}

test "the ring marks the guess until a tasting, and then sits one square to the right of Mina" {
  // Honey Finger is guessed at sweetness 9 and starch 4, and has 9 and 3. Mina wishes for 8 and 3.
  tab = open_after([])
  expect ring(tab) == ["286", "112"]
  tab.click("Taste bed 1")
  tab.click("Back to the garden")
  expect ring(tab) == ["286", "129"]
  expect tab.attribute(css(".wish-mina"), "transform") == "translate(258 129)"
}
