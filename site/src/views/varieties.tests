import test_tabs { css, role }

import ../testing/games { first_harvest }
import ../testing/page { open_after }

with test_tabs

test "the table lists what has been planted, and gives figures only for what has been tasted" {
  tab = open_after(first_harvest + [:taste(4), :sell(4, :joseph), :plant_shoot(4, 5), :dig_up(0)])
  tab.click("Your varieties")
  expect tab.texts(css("tbody tr:has(.beads) > :first-child"))
    == ["Honey Finger", "Old Stony", "Elephant Horn", "Red Aunty", "Silk Tusk"]
  expect tab.texts(css("tbody .bead")).join("") == "HN" + "SM" + "FBYC" + "TPLR" + "NFC"
  cells = tab.texts(css("tbody tr:has(.beads) > *"))
  expect cells[2..8] == ["Wild ancestor", "", "", "", "0", "0"]
  expect cells[34..] == ["Honey Finger × Elephant Horn", "3", "7", "0", "2", "80"]
  tab.click("New game")
  tab.click("Start over")
  expect tab.count(css("tbody .beads")) == 4
}

test "a family tree shows the parents of what's growing" {
  tab = open_after([:cross(0, 1)])
  tab.click("Family trees")
  expect tab.count(role(:treeitem)) == 0
  for target in ["Seed tray (3)", "Plant Silk Tusk", "Back to the garden"] { tab.click(target) }
  rows = tab.texts(role(:treeitem))
  expect rows.size == 3
  for i, name in ["Silk Tusk", "Honey Finger", "Elephant Horn"] { expect rows[i].contains(name) }
  expect rows[0].contains("Nectar, Flour, Clay")
}
