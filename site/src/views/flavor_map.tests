import test_tabs { BrowserTab, css, wait }

import ../rules/moves { every_bed }
import ../testing/games { two_new_bananas, two_untasted_bananas, wedding_game }
import ../testing/page { open_after, open_game, select_bed }

with test_tabs

fn ring(tab: BrowserTab) -> List<Text> {
  ["cx", "cy"].filter_map(name => tab.attribute(css(".bed-panel .ring"), name))
}

test "the ring is at the guess until a tasting, and then sits one square to the right of Mina" {
  // Honey Finger is guessed at sweetness 9 and starch 4, and has 9 and 3. Mina wishes for 8 and 3.
  tab = open_after([])
  expect ring(tab) == ["286", "178"]
  tab.click("Taste bed 1")
  tab.click("Back to the garden")
  expect ring(tab) == ["286", "206"]
  expect tab.attribute(css(".wish-mina"), "transform") == "translate(258 206)"
}

const guess = "The ring is only a guess, until you taste it."
const promise = "It has the recipe, so its fruit will be in the diamond."

test "an untasted Recipe's ring is called a guess, and moves into the diamond when it's tasted" {
  rest = "Those nearest to it pay most. Mina's birthday takes seedless fruit in the diamond."
  tab = open_game(two_untasted_bananas())
  select_bed(tab, 5)
  expect tab.texts(css(".flavor-map figcaption")) == ["{guess} {rest}"]

  // These are sweetness 7 with starch 4, and then with starch 3.
  select_bed(tab, 6)
  expect tab.texts(css(".flavor-map figcaption")) == ["{guess} {promise} {rest}"]
  expect ring(tab) == ["230", "178"] and tab.count(css(".ring.guess")) == 1
  tab.click("Taste bed 6")
  tab.press("escape")
  expect tab.texts(css(".flavor-map figcaption")) == ["The ring is this fruit. {rest}"]
  expect ring(tab) == ["230", "206"] and tab.count(css(".ring.guess")) == 0
}

test "in every bed, a ring is either the real fruit or is drawn and described as a guess" {
  set_time_limit(2m)
  game = each(
    two_untasted_bananas(),
    two_new_bananas(),
    wedding_game(1),
    wedding_game(23),
    wedding_game(26),
  )
  tab = open_game(game)
  for bed in every_bed {
    variety = game.variety_in(bed) else continue
    select_bed(tab, bed + 1)
    (words, flavor) = (css(".flavor-map figcaption"), variety.fruit().flavor)
    is_guess = not variety.is_tasted
    is_marked = tab.count(css("#bed-{bed + 1} .as-recipe")) == 1
    expect is_guess or ring(tab) == ["{across(flavor.sweetness)}", "{down(flavor.starch)}"]
    expect tab.has_text(words, "is this fruit") == not is_guess
    expect tab.has_text(words, guess) == is_guess
      and (tab.count(css(".ring.guess")) == 1) == is_guess
    expect tab.has_text(words, promise) == (is_guess and is_marked)
  }
}

test "the host is picked out while the order is open" {
  tab = open_game(wedding_game(29))
  expect tab.texts(css(".flavor-map .host .name, .flavor-map b"))
    == ["Tomas", "Tomas's wedding takes seedless fruit in the diamond."]

  // It begins one square to the left of Tomas, who wishes for 3 and 5.
  expect tab.attribute(css(".five-stars"), "d") == "M90 150 l28 -28 l28 28 l-28 28Z"
  tab.click(css(".deliver"))
  expect tab.count(css(".flavor-map .host, .five-stars")) == 0
  expect open_after([]).count(css(".flavor-map .host, .five-stars")) == 0
}

test "no ring touches a name, in a forecast that has rings above, below and on the regulars" {
  set_time_limit(2m)
  tab = open_game(wedding_game(19))
  tab.resize(each(360, 1366), 800)
  select_bed(tab, 2)
  tab.click("Cross")
  tab.click(css("#partner-4"))
  wait(1s)
  rings = tab.count(css("dialog .ring"))
  expect rings >= 10
  names = Customer.all.map(one => tab.bounding_box(css("dialog .wish-{one.name} .name")))
  for number in 1..=rings {
    box = tab.bounding_box(css("dialog .ring:nth-of-type({number})"))
    expect not names.any(name => name.overlaps(box))
  }
}
