import json
import test_tabs { BrowserTab, css, open_blank_tab }

import ./rules/game { Game }
import ./rules/moves { Move }

// These end in April, with a seedless child of Honey Finger and Elephant Horn ripe in bed 5.
pub const first_harvest: List<Move> = [
  :cross(0, 1), :plant_seedling(4, 4), :water(4), :end_month, :end_month, :end_month,
]

// Seed 0 is the valley where Moss resists Yellow Spot, and Clay resists Black Streak. Its first
// customers are Farid, Tomas, Ravi and Devi, and February's are Ravi, Leela, Mina and Tomas.
pub fn open_after(moves: [Move]) -> BrowserTab {
  var game = Game(0)
  for move in moves { game.play(move) }
  open_game(game)
}

pub fn open_game(game: Game) -> BrowserTab {
  tab = open_blank_tab()
  tab.store(:local, "game", json.encode(game))
  tab.visit("/")
  tab
}

// The page numbers the beds from 1.
pub fn select_bed(tab: BrowserTab, number: Int) { tab.click(css("#bed-{number} .plot")) }

pub fn saved_game(tab: BrowserTab) -> Game {
  json.decode<Game>(tab.stored(:local, "game") else panic("the game was saved"))
}
