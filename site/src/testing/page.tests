// Opening the page on a game, pressing it and reading it back, for every test that needs to.
import json
import test_tabs { BrowserTab, css, open_blank_tab }

import ../rules/blight { Blight }
import ../rules/game { Game }
import ../rules/moves { Move }
import ./games { game_after, play_all, skip_to }

pub fn open_after(moves: [Move], month: Int = 1) -> BrowserTab {
  open_game(game_after(moves, month: month))
}

pub fn open_game(game: Game) -> BrowserTab { open_save(json.encode(game)) }

pub fn open_save(text: Str) -> BrowserTab {
  tab = open_blank_tab()
  tab.store(:local, "game", text)
  tab.visit("/")
  tab
}

pub fn saved_text(tab: BrowserTab) -> Text {
  tab.stored(:local, "game") else panic("the game was saved")
}

pub fn saved_game(tab: BrowserTab) -> Game { json.decode<Game>(saved_text(tab)) }

pub fn save_in_another_tab(tab: BrowserTab, game: Game, is_heard: Bool) {
  tab.store(:local, "game", json.encode(game), is_heard: is_heard)
}

// Another tab makes these moves and skips to the month, and this one doesn't hear of it. Returns
// the game as that tab left it.
pub fn miss(tab: BrowserTab, moves: [Move], month: Int = 1) -> Game {
  var newest = saved_game(tab)
  play_all(edit newest, moves)
  skip_to(edit newest, month)
  save_in_another_tab(tab, newest, is_heard: false)
  newest
}

pub const stale_notice = "The garden has changed in another tab, so nothing was done."

// The page numbers the beds from 1.
pub fn select_bed(tab: BrowserTab, number: Int) { tab.click(css("#bed-{number} .plot")) }

pub type Pointer = mouse | finger

// Presses a spot in the window, whatever is there. The browser counts each of these as a first
// click, as it does when the pointer has slipped a little.
pub fn press_at(tab: BrowserTab, pointer: Pointer, x: F64, y: F64) {
  target = if tab.count(css("dialog")) > 0 { css("dialog") } else { css("body") }
  frame = tab.bounding_box(target)
  match pointer {
    :mouse => {
      tab.point_at(target, x - frame.x, y - frame.y)
      tab.pointer_down()
      tab.pointer_up()
    }
    :finger => {
      tab.finger_down(target, x - frame.x, y - frame.y)
      tab.finger_up()
    }
  }
}

// Reads the one row of beads inside an element, as "Stone, Moss (Yellow Spot)" if Moss has that
// shield. The letters that are drawn have to agree with what a screen reader is told.
pub fn beads_in(tab: BrowserTab, selector: Str) -> Text {
  label = tab.name_of(css("{selector} .beads"))
  sets = (label.cut_text(": ").1 else panic("the label lists the sets")).split_text(", ").list()
  expect tab.texts(css("{selector} .bead")).join("") == sets.map(set => set[..1]).join("")

  var beads = List<Text>()
  for i, set in sets {
    bead = "{selector} .bead:nth-child({i + 1})"
    shields = Blight.all.filter(blight => tab.count(css("{bead} .against-{blight.name}")) > 0)
    beads.push(set + shields.map(blight => " ({blight.label})").join(""))
  }

  beads.join(", ")
}
