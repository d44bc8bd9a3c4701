import json
import test_tabs { css, open_tab }

import ./rules/game { Game }
import ./rules/moves { Move }
import ./testing/games { game_after, the_end }
import ./testing/page {
  miss, open_after, open_save, save_in_another_tab, saved_game, saved_text, select_bed,
  stale_notice,
}

with test_tabs

test "a game is still there after a reload" {
  tab = open_tab("/")
  tab.click("Next month")
  tab.click("Water bed 1")
  before = tab.texts(css(".outdoors"))
  tab.reload()
  expect tab.texts(css(".date")) == ["February, month 2 of 30"]
  expect tab.texts(css(".outdoors")) == before
}

test "Undo takes back moves one at a time, but not into last month" {
  tab = open_after([])
  for bed in 1..=2 { tab.click("Water bed {bed}") }
  tab.click("Undo")
  expect tab.texts(css(".barrel")) == ["2 cans of water left"]
  expect tab.count(css("#bed-1 .drop.full")) == 2 and tab.count(css("#bed-2 .drop.full")) == 1
  tab.click("Next month")
  expect tab.is_disabled("Undo")
}

test "Undo goes back through several moves, and a refused one isn't among them" {
  tab = open_after([])
  before = tab.texts(css(".outdoors"))
  for target in ["Water bed 1", "Side shoot", "Water bed 1", "Water bed 2"] { tab.click(target) }
  for _ in 0..3 { tab.press("u") }
  expect tab.is_disabled("Undo")
  tab.reload()
  expect tab.texts(css(".outdoors")) == before
}

test "Undo can't reach back past a tasting, a cross or a reload" {
  tab = open_after([])
  for target in ["Water bed 1", "Taste bed 1", "Back to the garden"] { tab.click(target) }
  expect tab.is_disabled("Undo")
  for target in ["Water bed 2", "Cross", "Pollinate", "Back to the garden"] { tab.click(target) }
  expect tab.is_disabled("Undo")
  tab.click("Water bed 3")
  expect not tab.is_disabled("Undo")
  tab.reload()
  expect tab.is_disabled("Undo")
}

test "each new game has luck of its own" {
  tab = open_after([])
  var seeds = Set<u32>()
  for _ in 0..3 {
    for target in ["New game", "Start over"] { tab.click(target) }
    seeds.add(saved_game(tab).seed)
  }

  expect seeds.size == 3
}

test "two tabs share one game, and neither can undo the other's move" {
  first = open_after([])
  second = open_tab("/")
  first.click("Water bed 1")
  second.click("Water bed 2")
  expect first.texts(css(".barrel")) == ["1 can of water left"]
  expect first.is_disabled("Undo") and not second.is_disabled("Undo")
}

test "starting over asks first" {
  tab = open_after([:end_month])
  tab.click("New game")
  tab.click("Keep playing")
  expect tab.texts(css(".date")) == ["February, month 2 of 30"]
  tab.click("Water bed 1")
  tab.click("New game")
  tab.click("Start over")
  expect tab.texts(css(".date")) == ["January, month 1 of 30"] and tab.is_disabled("Undo")
}

test "a saved game that breaks the rules gives way to a new one" {
  text = json.encode(game_after([:cross(0, 1), :end_month]))
  (good, bad) = each((`"variety":3`, `"variety":99`), (`"father":2`, `"father":3`), (`"month"`, ""))
  tab = open_save(text.replace(good, bad))
  expect tab.texts(css(".date")) == ["January, month 1 of 30"]
  expect tab.is_visible("Your saved game couldn't be read, so this is a new one.")
}

test "a saved game can't show a seedless wild ancestor" {
  text = json.encode(game_after([:end_month]))
  tab = open_save(text.replace(`["honey","nectar"]`, `["honey","nectar","moss"]`))
  expect tab.texts(css("#bed-1 .bead")) == ["H", "N"]
  expect tab.is_visible("Your saved game couldn't be read, so this is a new one.")
}

test "a question left open doesn't dig up what another tab has planted since" {
  first = open_after([:plant_shoot(1, 4)])
  second = open_tab("/")
  first.click("Dig up")
  for target in ["Dig up", "Dig it up", "Copy Red Aunty"] { second.click(target) }
  first.click("Dig it up")
  expect first.texts(css("#bed-1 b")) == ["Red Aunty"]
}

test "a dialog closes when another tab starts over" {
  first = open_after([:cross(0, 1)])
  second = open_tab("/")
  first.click("Seed tray (3)")
  expect first.count(css("dialog")) == 1
  for target in ["New game", "Start over"] { second.click(target) }
  expect first.count(css("dialog")) == 0
}

test "a question left open doesn't erase a game that another tab has begun since" {
  first = open_after([])
  second = open_tab("/")
  first.click("New game")
  for target in ["New game", "Start over", "Next month"] { second.click(target) }
  first.click("Start over")
  expect second.texts(css(".date")) == ["February, month 2 of 30"]
}

test "a yes that comes after another tab's move changes nothing, and the player is told" {
  (question, yes) = each(("New game", "Start over"), ("Dig up", "Dig it up"))
  first = open_after([])
  first.click(question)
  open_tab("/").click(each("Water bed 3", "Next month"))
  before = saved_text(first)
  first.click(yes)
  expect first.is_visible(stale_notice)
  expect saved_text(first) == before
}

test "Undo in a tab that has missed five months changes nothing, and shows the newest game" {
  tab = open_after([])
  tab.click("Water bed 1")
  newest = miss(tab, [], month: 6)
  if each(true, false) { tab.click("Undo") } else { tab.press("u") }
  expect saved_game(tab) == newest and tab.is_visible(stale_notice)
  expect tab.texts(css(".date")) == ["June, month 6 of 30"] and tab.is_disabled("Undo")
}

test "Dig up in a tab that has missed the loss of a copy changes nothing, and then asks" {
  tab = open_after([])
  tab.click("Side shoot")
  newest = miss(tab, [:dig_up(4)])
  tab.click("Dig up")
  expect saved_game(tab) == newest and tab.is_visible(stale_notice)
  expect tab.texts(css("#bed-1 b, #bed-5 b")) == ["Honey Finger", "Empty bed"]
  expect tab.count(css("dialog")) == 0
  tab.click("Dig up")
  expect tab.is_visible("Dig up your last Honey Finger?")
}

test "after a move in a tab that had missed others, Undo takes back just that move" {
  tab = open_after([])
  tab.click("Water bed 1")
  newest = miss(tab, [:end_month])
  tab.click("Water bed 2")
  tab.click("Undo")
  expect saved_game(tab) == newest and tab.is_disabled("Undo")
}

test "Start over in a tab that has missed a month changes nothing, and works the second time" {
  tab = open_after([])
  newest = miss(tab, [:end_month])
  for target in ["New game", "Start over"] { tab.click(target) }
  expect saved_game(tab) == newest and tab.is_visible(stale_notice)
  expect tab.texts(css(".date")) == ["February, month 2 of 30"]
  for target in ["New game", "Start over"] { tab.click(target) }
  expect saved_game(tab).seed != newest.seed
  expect tab.texts(css(".date")) == ["January, month 1 of 30"]
}

test "Play again doesn't erase a game that another tab has begun, unheard" {
  tab = open_after([], month: the_end)
  tab.press("n")
  save_in_another_tab(tab, Game(1), is_heard: false)
  newest = miss(tab, [:end_month])
  tab.click("Play again")
  expect saved_game(tab) == newest and tab.is_visible(stale_notice)
  expect tab.count(css("dialog")) == 0 and tab.texts(css(".date")) == ["February, month 2 of 30"]
}

type Chore = water(WildBed) | dig_up(WildBed) | end_month
type WildBed = Int where 0 <= it < 4
type Step = here(Chore) | elsewhere(Chore, is_heard: Bool) | undo
type Steps = List<Step> where it.size <= 8

fn move_for(chore: Chore) -> Move {
  match chore {
    :water(bed) => :water(bed)
    :dig_up(bed) => :dig_up(bed)
    :end_month => :end_month
  }
}

test "however two tabs take turns, one takes back only its own moves and digs only what it shows" (
  steps: Steps,
) {
  set_time_limit(2m)
  tab = open_after([:plant_shoot(0, 4), :plant_shoot(1, 5)])
  var expected = saved_game(tab), is_stale = false

  // The game before each of this tab's moves, since the other's last.
  var undoable = List<Game>()
  for step in steps + [Step.undo, :undo] {
    match step {
      :elsewhere(chore, is_heard) => {
        expected.play(move_for(chore)) catch _ { continue }
        save_in_another_tab(tab, expected, is_heard: is_heard)
        undoable.clear()
        is_stale = not is_heard
        continue
      }
      :undo => {
        tab.press("u")
        if undoable.pop() is some(earlier) { expected = earlier }
      }
      :here(chore) => {
        match chore {
          :water(bed) => {
            select_bed(tab, bed + 1)
            tab.press("w")
          }
          :dig_up(bed) => {
            select_bed(tab, bed + 1)
            if not tab.is_visible("Dig up") { continue }
            tab.click("Dig up")
            is_last =
              expected.plant_in(bed) is some(plant) and expected.plants_of(plant.variety) == 1
            expect tab.is_visible("Dig it up") == (is_last and not is_stale)
            if is_last and not is_stale { tab.press_in("Dig it up", "enter") }
          }
          :end_month => tab.press("n")
        }

        if expected.refusal(move_for(chore)) is none and not (is_stale and chore is :dig_up(_)) {
          if chore == :end_month { undoable.clear() } else { undoable.push(expected) }
          expected.play(move_for(chore))
        }
      }
    }

    is_stale = false
    expect saved_game(tab) == expected and tab.is_disabled("Undo") == undoable.is_empty()
    expect tab.has_text(css(".date"), "month {expected.month} of")
  }
}

test "full storage isn't mistaken for another tab, so Undo and Dig up still work" {
  tab = open_after([:plant_shoot(0, 4)])
  tab.set_storage_full(true)
  for target in ["Water bed 2", "Water bed 3", "Undo", "Dig up"] { tab.click(target) }
  expect tab.texts(css(".barrel, #bed-1 b")) == ["2 cans of water left", "Empty bed"]
  expect not tab.is_visible(stale_notice)
}
