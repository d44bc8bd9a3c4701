import test_tabs { BrowserTab, css }

import ../rules/game { Game }
import ../testing/games { skip_to, the_end, wedding_game }
import ../testing/page { open_game, select_bed }

with test_tabs

fn marks_in_beds(tab: BrowserTab) -> List<Text> {
  List.filled_by(6, bed => tab.texts(css("#bed-{bed + 1} .recipe-mark")).join(""))
}

fn marks_in_tray(tab: BrowserTab) -> List<Text> {
  [1, 2, 3].map(pot => tab.texts(css(".seedling:nth-child({pot}) .recipe-mark")).join(""))
}

// Leaves the forecast open.
fn forecast(tab: BrowserTab, mother: Int, father: Int) -> Text {
  tab.press("escape")
  select_bed(tab, mother)
  tab.click("Cross")
  tab.click(css("#partner-{father}"))
  tab.texts(css(".recipe-odds > *")).join(" ")
}

test "in month 19, Old Stony is a parent, and a cross of the two big ancestors may give another" {
  tab = open_game(wedding_game(19))
  expect marks_in_beds(tab) == ["", "", "Parent", "", "", ""]
  expect forecast(tab, 1, 3) == "50% could be a parent of the wedding's recipe"
  expect forecast(tab, 3, 2) == "0% have the wedding's recipe"
  expect forecast(tab, 2, 4) == "25% could be a parent of the wedding's recipe"
  tab.click("Pollinate")
  expect marks_in_tray(tab) == ["", "", "Parent"]
  tab.click("Back to the garden")
  select_bed(tab, 5)
  expect tab.texts(css(".move:has(.recipe-mark) b, .move .recipe-mark"))
    == ["Parent", "Plant Monsoon Comet"]
  tab.click("Plant Monsoon Comet")
  expect marks_in_beds(tab) == ["", "", "Parent", "", "Parent", ""]
}

test "in month 22, one seedling has the recipe, and one that's a set away has no mark" {
  tab = open_game(wedding_game(22))
  expect tab.texts(css("#bed-1 b")) == ["Lucky Bangle"]
  expect forecast(tab, 3, 1) == ""
  expect forecast(tab, 3, 5) == "8% have the wedding's recipe"
  tab.click("Pollinate")
  expect marks_in_tray(tab) == ["", "", "Recipe"]
  tab.click("Plant Velvet Canoe")
  expect marks_in_beds(tab) == ["", "", "Parent", "", "Parent", "Recipe"]
}

test "there are marks only while an order is open" {
  var game = wedding_game(29)
  match each("before", "filled", "missed") {
    "before" => game = Game(243)
    "filled" => game.play(:deliver(5))
    else => skip_to(edit game, the_end)
  }

  tab = open_game(game)
  expect forecast(tab, 3, 2) == "" and tab.count(css(".recipe-mark")) == 0
}
