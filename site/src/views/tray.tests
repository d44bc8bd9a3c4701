import test_tabs { css }

import ../testing/page { open_after, select_bed }

with test_tabs

test "the tray shows each parent's half, and its seedlings fill the empty beds" {
  tab = open_after([])
  tab.click("Cross")
  tab.click("Pollinate")
  expect tab.texts(css(".seedling:first-child .half:nth-of-type(1) .bead")) == ["N"]
  expect tab.texts(css(".seedling:first-child .half:nth-of-type(2) .bead")) == ["F", "C"]
  expect tab.texts(css(".seedling .bead")).join("") == "NFC" + "NFY" + "HFB"

  // Its flavor is guessed at 4 and 7, which is one point from Leela's wish and two from Joseph's.
  expect tab.texts(css(".fans"))[0] == "Likeliest fans: Leela and Joseph"
  tab.click("Plant Silk Tusk")
  expect tab.is_disabled("Planted")
  tab.click("Plant Temple Lantern")
  expect tab.is_disabled("Plant Sunday Parrot")
  tab.click("Back to the garden")
  expect tab.texts(css("#bed-5 b, #bed-6 b")) == ["Silk Tusk", "Temple Lantern"]
  expect tab.texts(css("#bed-5 .bead")) == ["N", "F", "C"]
  expect tab.is_visible("Seed tray (1)")
}

test "the tray says when no bed is empty, and Undo gives it back the last seedling planted" {
  no_room = "There's no empty bed. To plant more, dig something up or clear a bed."
  tab = open_after([])
  for target in ["Cross", "Pollinate", "Plant Silk Tusk"] { tab.click(target) }
  expect not tab.is_visible(no_room)
  tab.click("Plant Sunday Parrot")
  expect tab.is_visible(no_room) and tab.is_disabled("Plant Temple Lantern")
  for target in ["Back to the garden", "Undo"] { tab.click(target) }
  expect tab.texts(css("#bed-5 b, #bed-6 b")) == ["Silk Tusk", "Empty bed"]
  expect tab.is_visible("Seed tray (2)")
}

test "a cross can't be undone, and its seedlings wait through a reload and a month" {
  tab = open_after([])
  tab.click("Cross")
  tab.click("Pollinate")
  tab.press("escape")
  expect tab.is_disabled("Undo")
  tab.reload()
  tab.click("Next month")
  select_bed(tab, 6)
  tab.click("Plant Sunday Parrot")
  expect tab.texts(css("#bed-6 b")) == ["Sunday Parrot"]
  tab.click("Seed tray (2)")
  expect tab.texts(css(".seedling button"))
    == ["Plant Silk Tusk", "Planted", "Plant Temple Lantern"]
}

test "a mother with four sets is credited with two of them" {
  tab = open_after([:cross(1, 0)])
  tab.click("Seed tray (3)")
  hers = ".seedling:first-child .half:nth-of-type(1)"
  his = ".seedling:first-child .half:nth-of-type(2)"
  expect tab.has_text(css(hers), "Elephant Horn") and tab.texts(css("{hers} .bead")) == ["F", "Y"]
  expect tab.has_text(css(his), "Honey Finger") and tab.texts(css("{his} .bead")) == ["H"]
}
