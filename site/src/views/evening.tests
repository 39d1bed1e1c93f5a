import test_tabs { css }
import ../driver { open_at, rows }

with test_tabs

test "the evening's report accounts for every queen that flew" {
  tab = open_at(:wednesday_evening)
  expect tab.is_visible("It’s Flying Ant Day!")
    and tab.is_visible("Your 12 queens founded 8 nests.")
  expect rows(tab, ".ledger") == [
    "You 12 3 1 8", "Kerb 9 2 0 7", "Compost 12 4 0 8", "Rockery 6 1 1 4", "Drain 11 3 0 8",
    "Sundial 7 2 0 5",
  ]
}

test "a wet evening's report lists who was stranded, and who bluffed" {
  tab = open_at(:monday_evening)
  expect tab.is_visible("Rained off") and rows(tab, ".ledger") == ["Rockery 4 0 4 0"]
  expect tab.has_text(css(".panel"), "You and Drain were caught bluffing.")
}
