import test_tabs { BrowserTab, css, open_tab }

import ../testing/games { first_harvest }
import ../testing/page { open_after }

with test_tabs

const name_field = "You bred it, so you name it"

test "tasting turns a guess into figures, and shows each seed" {
  tab = open_after([])
  expect tab.texts(css(".bed-panel .figure")) == ["about 9", "about 4"]
  tab.click("Taste bed 1")
  expect tab.texts(css(".tasting .figure")) == ["9", "3", "9"]
  expect tab.count(css(".tasting .seed")) == 9 and tab.count(css(".tasting .seeds i")) == 9
  starch_bar = tab.attribute(css(".tasting .track:nth-of-type(3) i"), "style") else ""
  expect starch_bar.contains("30%")
  expect tab.texts(css(".verdicts b"))[0] == "Mina"
  expect tab.texts(css(".verdicts .stars"))[..2] == ["★★★☆☆", "★☆☆☆☆"]
  expect not tab.is_visible(name_field)
  tab.click("Back to the garden")
  expect tab.texts(css(".bed-panel .figure")) == ["9", "3", "9"]
  expect not tab.is_visible("Taste bed 1")
}

fn taste_and_name(name: Str, key: Str) -> BrowserTab {
  tab = open_after(first_harvest)
  tab.click("Taste bed 5")
  expect tab.count(css(".tasting .seed")) == 0 and tab.has_text(css(".note"), "Not one seed!")
  tab.type(name_field, name)
  tab.press(key)
  expect tab.count(css("dialog")) == 0
  tab
}

test "a seedless banana keeps its new name, however the dialog is closed" {
  tab = taste_and_name(" Big Mike ", each("enter", "escape"))
  expect tab.texts(css("#bed-5 b")) == ["Big Mike"]
}

test "a blank name leaves the old one" {
  expect taste_and_name("  ", "enter").texts(css("#bed-5 b")) == ["Silk Tusk"]
}

test "taking back a sale, and pressing Undo once too often, doesn't lose the name" {
  tab = taste_and_name("Big Mike", "enter")
  tab.click(css("#buyer-joseph .sell"))
  for _ in 0..2 { tab.press("u") }
  expect tab.texts(css(".savings b, #bed-5 b")) == ["0", "Big Mike"]
}

type WayOut = enter | escape | button | reload | close_tab | other_tab_moves

test "what was last typed is the name, however the tasting ends and whatever is undone" {
  set_time_limit(2m)
  (typed, name) = each(("Big Mike ", "Big Mike"), ("", "Silk Tusk"))
  tab = open_after(first_harvest)
  tab.click("Taste bed 5")
  for text in ["First thought", typed] { tab.type(name_field, text) }
  way_out = each(WayOut.all)
  match way_out {
    :enter | :escape => tab.press(way_out.name)
    :button => tab.click("Back to the garden")
    :reload => tab.reload()
    :close_tab => tab.close()
    :other_tab_moves => open_tab("/").click("Side shoot")
  }

  while way_out != :close_tab and not tab.is_disabled("Undo") { tab.click("Undo") }
  expect open_tab("/").texts(css("#bed-5 b")) == [name]
}

test "the note describes the flavor, and what the seeds cost" {
  tab = open_after([])
  tab.click("Taste bed 1")
  expect tab.has_text(css(".note"), "As sweet and soft as custard.")
  expect tab.has_text(css(".note"), "takes off up to 2 stars")
}
