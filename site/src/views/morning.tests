import test_tabs { css }
import ../driver { open_game, skip_to_map, step }
import ../positions { position, quiet_day, week_306 }
import ../saved_move { SavedMove }

with test_tabs

test "the first morning shows your forecast, the gulls and a full hand" {
  tab = open_game(week_306(:monday))
  expect tab.texts(css(".chance"))[..3] == ["10% fine", "10% fine", "90% fine"]
  expect tab.texts(css(".detail"))[..3] == ["6 gulls", "7 gulls", "5 gulls"]
  expect tab.texts(css(".conditions"))
    == ["Your forecast is 10% fine. 6 gulls will eat up to 18 queens. The lawn has 40 free sites."]
  expect tab.count(css(".queen")) == 12 and tab.is_disabled("Stay home today")
}

test "a later morning shows its own forecast and gulls" {
  expect open_game(week_306(:wednesday)).texts(css(".conditions"))
    == ["Your forecast is 90% fine. 5 gulls will eat up to 15 queens. The lawn has 40 free sites."]
}

test "the rivals' scouts show only once you've sent yours" {
  tab = open_game(week_306(:monday))
  expect tab.texts(css(".plaques .scouts")).all(text => text == "")
  step(tab, "Send 2 scouts")
  expect tab.texts(css(".plaques .scouts"))
    == ["2 scouts", "0 scouts", "0 scouts", "1 scout", "3 scouts", "0 scouts"]
  expect tab.is_disabled("Send 3 scouts")
}

test "cards are picked up and put down, and those that fly leave your hand" {
  set_time_limit(120s)
  tab = open_game(week_306(:monday))
  step(tab, "Send 0 scouts")
  tab.click("All")
  expect tab.is_visible("Launch 12 queens")
  tab.click("None")
  expect tab.is_visible("Stay home today")
  tab.click("Queen 5")
  tab.click("Queen 5")
  expect tab.count(css(".queen[aria-pressed=true]")) == 4
  step(tab, "Launch 4 queens")
  step(tab, "Next morning")
  expect tab.count(css(".queen")) == 8 and tab.count(css(".queen[aria-pressed=true]")) == 0
}

// Wednesday's five gulls eat 15, and the rivals have 56 queens left. So with 28 others, 6 queens
// share 19 nests among 34, and with 56 others they share all 40 among 62.
test "the odds follow the cards that are picked up" {
  tab = open_game(week_306(:wednesday_scouted))
  expect tab.texts(css(".odds dt")) == ["alone", "with 28 others", "with 56 others"]
  expect tab.texts(css(".odds dd")) == ["0.0 nests", "7.5 nests", "7.1 nests"]
  tab.click("Queen 6")
  expect tab.texts(css(".odds dd")) == ["0.0 nests", "3.4 nests", "3.9 nests"]
}

// In week 3, the rivals launch 36 queens on Wednesday and settle 24. Thursday's gulls eat 15.
test "the odds allow for the sites that are already taken" {
  monday: List<SavedMove> = [:scout(2), :launch(0), :sleep]
  tab = open_game(position(3, :by_seat, moves: monday + quiet_day + quiet_day + [:scout(2)]))
  expect tab.has_text(css(".conditions"), "The lawn has 16 free sites.")
  expect tab.texts(css(".odds dd")) == ["0.0 nests", "4.5 nests", "5.3 nests"]
}

test "with an empty hand you can still send scouts, or skip to the map" {
  set_time_limit(120s)
  tab = open_game(position(306, :by_seat, moves: [:scout(0), :launch(12), :sleep]))
  expect tab.count(css(".queen")) == 0
  step(tab, "Send 3 scouts")
  expect tab.texts(css(".plaques .scouts"))[0] == "3 scouts" and tab.count(css(".odds")) == 0
  skip_to_map(tab)
  expect tab.texts(css(".record")) == ["Weeks won or shared: 0 of 1"]
}
