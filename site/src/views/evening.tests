import test_tabs { css }
import ../driver { open_game, rows }
import ../positions { opening, position, week_306 }

with test_tabs

test "the evening's report accounts for every queen that flew" {
  tab = open_game(week_306(:wednesday_evening))
  expect tab.is_visible("It’s Flying Ant Day!")
    and tab.is_visible("Your 12 queens founded 8 nests.")
  expect rows(tab, ".ledger") == [
    "You 12 3 1 8", "Kerb 9 2 0 7", "Compost 12 4 0 8", "Rockery 6 1 1 4", "Drain 11 3 0 8",
    "Sundial 7 2 0 5",
  ]
}

test "a wet evening's report lists who was stranded, and who bluffed" {
  tab = open_game(week_306(:monday_evening))
  expect tab.is_visible("Rained off") and rows(tab, ".ledger") == ["Rockery 4 0 4 0"]
  expect tab.has_text(css(".panel"), "You and Drain were caught bluffing.")
}

test "with grounds, the report says where each colony flew, and the plaques give points" {
  tab = open_game(position(4242, :grounds, moves: opening))
  expect tab.is_visible("Your 12 queens founded 9 nests on the Flowerbed, for 27 points.")
  expect rows(tab, ".ledger") == [
    "You Flowerbed 12 3 0 9 27", "Kerb Patio 11 3 4 4 16", "Compost Patio 12 4 4 4 16",
    "Rockery Lawn 5 2 0 3 6", "Drain Lawn 9 3 0 6 12",
  ]
  expect tab.has_text(css(".panel"), "Rockery and Drain were caught bluffing.")
  expect tab.texts(css(".plaques .points")) == [27, 16, 16, 6, 12, 0].map(it => "{it} points")
}

test "queens that leave your scouts' ground go where you sent them, and you're caught" {
  tab = open_game(position(1410, :grounds, moves: opening[..1]))
  tab.click(css(".lawn"))
  for key in ["a", "l", "n"] { tab.press(key) }
  expect tab.is_visible("Your 12 queens founded 9 nests on the Lawn, for 18 points.")
  expect tab.texts(css(".plaques .bluffs"))[0] == "1 bluff"
}
