import test_tabs { css }

import ../testing/page { open_after }

with test_tabs

test "the top bar warns of a hot month" {
  tab = open_after([], month: 3)
  expect tab.texts(css(".forecast span")) == ["Rain now", "Hot next"]
}
