import test_tabs { BrowserTab, css }

import ../rules/customers { Customer }
import ../testing/games { first_harvest, tend_until, two_new_bananas, wedding_game }
import ../testing/old_saves { before_tips, two_tips_for_one_fruit }
import ../testing/page {
  miss, open_after, open_game, open_save, save_in_another_tab, saved_game, select_bed, stale_notice,
}

with test_tabs

test "customers say what they wish for, and are offered nothing that hasn't been tasted" {
  tab = open_after([])
  expect tab.texts(css(".who b")) == ["Farid", "Tomas", "Ravi", "Devi"]
  expect tab.texts(css("#buyer-farid .wish")) == ["sweet 8, starch 5"]
  expect tab.count(css(".sell")) == 0
}

test "a sale pays what its button said, once" {
  tab = open_after([:taste(0), :end_month, :taste(1)])

  // Honey Finger is a point from Mina's wish, and seeds cost it two stars: 6 hands at 4 coins.
  expect tab.texts(css("#buyer-mina .sell > *")) == ["Sell Honey Finger", "★★★☆☆ 24 coins"]
  tab.double_click(css("#buyer-mina .sell"))
  expect tab.texts(css(".savings p")) == ["24 of 1,500 coins"]
  expect tab.attribute(css(".savings progress"), "value") == "24"
  expect tab.texts(css("#buyer-mina .bubble > *")) == ["Tasty, but those seeds!", "★★★☆☆ +24"]
  expect tab.count(css("#bed-1 .hand")) == 0
  expect tab.texts(css("#buyer-ravi .sell b")) == ["Sell Elephant Horn"]
  tab.click("Undo")
  expect tab.texts(css(".savings b")) == ["0"] and tab.count(css("#bed-1 .hand")) == 6
}

test "the panel can sell a customer a bunch that isn't their favorite" {
  tab = open_after([:taste(0), :end_month, :taste(1)])
  select_bed(tab, 2)
  tab.click(css(".offers b", text: "Sell to Mina"))
  expect tab.texts(css(".savings b")) == ["6"]
  expect tab.count(css("#bed-1 .hand")) == 6 and tab.count(css("#bed-2 .hand")) == 0
}

test "the stall's sign changes with the first taste of a seedless banana" {
  tab = open_after(first_harvest)
  expect tab.texts(css(".slogan")) == ["Mind your teeth"]
  tab.click("Taste bed 5")
  tab.click("Back to the garden")
  expect tab.texts(css(".slogan")) == ["Now seedless!"]
}

test "the panel shows each customer's own offer" {
  tab = open_after([:taste(0), :end_month])
  expect tab.texts(css(".offers b"))
    == ["Sell to Ravi", "Sell to Leela", "Sell to Mina", "Sell to Tomas"]
  expect tab.texts(css(".offers .price"))
    == ["★☆☆☆☆ 6 coins", "★☆☆☆☆ 6 coins", "★★★☆☆ 24 coins", "★☆☆☆☆ 6 coins"]
}

fn coins(tab: BrowserTab) -> Text { tab.texts(css(".savings b")).join("") }

fn bubble(tab: BrowserTab, customer: Customer) -> List<Text> {
  tab.texts(css("#buyer-{customer.name} :is(q, .paid, .sell > *)"))
}

fn offer_from(tab: BrowserTab, customer: Customer, bed: Int) -> Text {
  select_bed(tab, bed)
  lines = tab.texts(css(".offers .sell > *"))
  lines[(lines.find("Sell to {customer.label}") else panic("they're waiting")) + 1]
}

test "a customer who gives a seedy bunch one star has hurt a tooth" {
  tab = open_after([:taste(0)])
  tab.click(css("#buyer-farid .sell"))
  expect bubble(tab, :farid) == ["Ow, my tooth!", "★☆☆☆☆ +6"] and coins(tab) == "6"
}

test "what a customer says of a seedless bunch goes by its stars" {
  tab = open_game(two_new_bananas(father: 1))
  select_bed(tab, 6)
  tab.click(css(".offers b", text: "Sell to Ravi"))
  expect bubble(tab, :ravi) == ["Lovely. Very nearly it.", "★★★★☆ +42"] and coins(tab) == "42"
  tab.click("Undo")
  tab.click(css(".offers b", text: "Sell to Farid"))
  expect bubble(tab, :farid) == ["Not bad at all.", "★★★☆☆ +24"] and coins(tab) == "24"
  select_bed(tab, 5)
  tab.click(css(".offers b", text: "Sell to Mina"))
  expect bubble(tab, :mina) == ["Not to my taste.", "★☆☆☆☆ +6"] and coins(tab) == "30"
}

const with_tip = "★★★★★ 60 coins + 20 tip"
const without_tip = "★★★★★ 60 coins"

test "a first five-star sale has a tip, which Undo takes back and a reload keeps" {
  tab = open_game(two_new_bananas())
  expect [Customer.mina, :farid, :ravi].map(customer => offer_from(tab, customer, 5))
    == [with_tip, with_tip, "★★★☆☆ 24 coins"]
  select_bed(tab, 6)
  expect tab.texts(css(".offers .sell:has(.tip) b")) == ["Sell to Mina"]
  expect tab.texts(css(".deliver small")) == ["6 hands for 60 coins"]

  thanks: List<Text> = ["That's new, and it's perfect!", "★★★★★ +60 + 20 tip"]
  select_bed(tab, 5)
  tab.click(css(".offers b", text: "Sell to Mina"))
  tab.click("Takings")
  expect bubble(tab, :mina) == thanks and coins(tab) == "80" and tab.is_visible("Month 4: 80 coins")
  tab.click("Undo")
  expect bubble(tab, :mina)[1..] == ["Sell Silk Tusk", with_tip] and coins(tab) == "0"
  tab.click(css("#buyer-mina .sell"))
  tab.reload()
  expect bubble(tab, :mina) == thanks and coins(tab) == "80"
}

test "a bubble offers the new banana over one that's known, and a side shoot isn't new" {
  var game = two_new_bananas()
  game.play(:sell(4, :mina))
  tend_until(edit game, 6)
  tab = open_game(game)
  expect offer_from(tab, :mina, 5) == without_tip
  expect bubble(tab, :mina)[1..] == ["Sell Sunday Parrot", with_tip]
  tab.click(css("#buyer-mina .sell"))
  expect coins(tab) == "160"

  select_bed(tab, 3)
  for target in ["Dig up", "Dig it up", "Copy Silk Tusk", "Next month"] { tab.click(target) }
  expect offer_from(tab, :farid, 5) == with_tip
  tab.click(css(".offers b", text: "Sell to Farid"))
  expect coins(tab) == "240"

  tab.press("n")
  expect offer_from(tab, :mina, 3) == without_tip
  tab.click(css(".offers b", text: "Sell to Mina"))
  expect bubble(tab, :mina) == ["That's perfect!", "★★★★★ +60"] and coins(tab) == "300"
  tab.click("Your varieties")
  expect tab.texts(css(".almanac tbody tr > :last-child"))[4..] == ["220", "80"]
}

test "twins get the same offer, before and after one of them is sold" {
  var game = two_new_bananas(seed: 26)
  tab = open_game(game)
  expect [5, 6].map(bed => offer_from(tab, :mina, bed)) == [with_tip, with_tip]

  game.play(:sell(4, :mina))
  tend_until(edit game, 7)
  save_in_another_tab(tab, game, is_heard: true)
  expect coins(tab) == "80" and bubble(tab, :mina)[1..] == ["Sell Silk Bangle", without_tip]
  expect [5, 6].map(bed => offer_from(tab, :mina, bed)) == [without_tip, without_tip]
  tab.click(css(".offers b", text: "Sell to Mina"))
  expect bubble(tab, :mina) == ["That's perfect!", "★★★★★ +60"] and coins(tab) == "140"
}

test "a save with two tips for one fruit keeps its coins and its takings" {
  tab = open_save(two_tips_for_one_fruit)
  tab.click("Takings")
  expect coins(tab) == "160"
  expect tab.is_visible("Month 4: 80 coins") and tab.is_visible("Month 7: 80 coins")
}

test "the tip is the same for one hand as for six, and there's none for four stars or for seeds" {
  tab = open_game(wedding_game(28, skipping: 27))
  expect [6, 1, 5].map(bed => offer_from(tab, :tomas, bed))
    == [with_tip, "★★★★★ 10 coins + 20 tip", "★★★☆☆ 4 coins"]
  expect offer_from(tab, :agnes, 6) == "★★★★☆ 42 coins"
}

test "a save from before there were tips has the coins that it had, and its first times used" {
  tab = open_save(before_tips)
  tab.click("Takings")
  expect coins(tab) == "60" and tab.is_visible("Month 4: 60 coins")
  expect bubble(tab, :mina) == ["That's perfect!", "★★★★★ +60"]
  for target in ["Water bed 5", "Water bed 6", "Next month", "Water bed 5", "Water bed 6"] {
    tab.click(target)
  }

  tab.press("n")
  expect [5, 6].map(bed => offer_from(tab, :mina, bed)) == [without_tip, with_tip]
}

test "a tab that slept through another's sale doesn't sell for less than its button shows" {
  var game = two_new_bananas()
  tab = open_game(game)
  select_bed(tab, 5)
  game.play(:sell(4, :mina))
  tend_until(edit game, 6)
  save_in_another_tab(tab, game, is_heard: false)
  tab.click(each(css("#buyer-mina .sell"), css(".offers b", text: "Sell to Mina")))
  expect saved_game(tab) == game
  expect tab.is_visible(stale_notice)
  expect offer_from(tab, :mina, 5) == without_tip
}

test "a tab that slept still sells if the offer stands, and is told why if there's none" {
  tab = open_game(two_new_bananas())
  is_gone = each(false, true)
  newest = miss(tab, [if is_gone { :sell(4, :mina) } else { :sell(5, :farid) }])
  tab.click(css("#buyer-mina .sell"))
  expect saved_game(tab).coins == newest.coins + (if is_gone { 0 } else { 80 })
  expect tab.is_visible("It isn't ripe yet.") == is_gone
}

test "a tip stays inside its button and its bubble on a phone, and at every width up from there" {
  set_time_limit(2m)
  var game = two_new_bananas()
  game.play(:sell(5, :mina))
  tab = open_game(game)
  select_bed(tab, 5)
  for width in [320, 360, 600, 760, 1000, 1220] {
    tab.resize(width, 780)
    for part in ["#buyer-farid .sell", "#buyer-mina .bubble", ".offers .sell:has(.tip)"] {
      (outer, tip) = (tab.bounding_box(css(part)), tab.bounding_box(css("{part} .tip")))
      expect tip.width > 0.0 and outer.x <= tip.x
      expect tip.x + tip.width <= outer.x + outer.width <= F64(width)
    }
  }
}
