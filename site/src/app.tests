import test_tabs { css, open_tab, wait }
import ./driver { open_at, open_week, rows, step }
import ./week { deal }

with test_tabs

test "the first morning shows your forecast, the gulls and a full hand" {
  tab = open_at(:monday)
  expect tab.texts(css(".chance"))[..3] == ["10% fine", "10% fine", "90% fine"]
  expect tab.texts(css(".detail"))[..3] == ["6 gulls", "7 gulls", "5 gulls"]
  expect tab.texts(css(".conditions"))
    == ["6 gulls will eat up to 18 queens. The lawn has 40 free sites."]
  expect tab.count(css(".queen")) == 12 and tab.is_disabled("Stay home today")
}

test "the rivals' scouts show only once you've sent yours" {
  tab = open_at(:monday)
  expect tab.texts(css(".plaques .scouts")).all(text => text == "")
  step(tab, "Send 2 scouts")
  expect tab.texts(css(".plaques .scouts"))
    == ["2 scouts", "0 scouts", "0 scouts", "1 scout", "3 scouts", "0 scouts"]
  expect tab.is_disabled("Send 3 scouts")
}

test "cards are picked up and put down, and those that fly leave your hand" {
  tab = open_at(:monday)
  step(tab, "Send 0 scouts")
  tab.click("All")
  expect tab.is_visible("Launch 12 queens")
  tab.click("None")
  expect tab.is_visible("Stay home today")
  tab.click("Queen 5")
  tab.click("Queen 5")
  expect tab.count(css(".queen[aria-pressed=true]")) == 4
  step(tab, "Launch 4 queens")
  step(tab, "Next morning")
  expect tab.count(css(".queen")) == 8 and tab.count(css(".queen[aria-pressed=true]")) == 0
}

test "the plaques and the row of days keep the score" {
  tab = open_at(:wednesday_evening)
  expect tab.texts(css(".plaques .queens"))
    == ["0 queens", "3 queens", "0 queens", "2 queens", "1 queen", "5 queens"]
  expect tab.texts(css(".plaques .nests"))
    == ["8 nests", "7 nests", "8 nests", "4 nests", "8 nests", "5 nests"]
  expect tab.texts(css(".plaques .bluffs")).filter(text => text != "") == ["1 bluff", "1 bluff"]
  expect tab.texts(css(".flown .chance")) == ["Rain", "Rain", "Fine"]
  expect tab.texts(css(".flown .detail")) == ["4 flew", "0 flew", "57 flew"]
}

// Wednesday's five gulls eat 15, and the rivals have 56 queens left. So with 28 others, 6 queens
// share 19 nests among 34, and with 56 others they share all 40 among 62.
test "the odds follow the cards that are picked up" {
  tab = open_at(:wednesday_scouted)
  expect tab.texts(css(".odds dt")) == ["alone", "with 28 others", "with 56 others"]
  expect tab.texts(css(".odds dd")) == ["0.0 nests", "7.5 nests", "7.1 nests"]
  tab.click("Queen 6")
  expect tab.texts(css(".odds dd")) == ["0.0 nests", "3.4 nests", "3.9 nests"]
}

test "the evening's report accounts for every queen that flew" {
  tab = open_at(:wednesday_evening)
  expect tab.is_visible("It’s Flying Ant Day!")
    and tab.is_visible("Your 12 queens founded 8 nests.")
  expect rows(tab, ".ledger") == [
    "You 12 3 1 8", "Kerb 9 2 0 7", "Compost 12 4 0 8", "Rockery 6 1 1 4", "Drain 11 3 0 8",
    "Sundial 7 2 0 5",
  ]
}

test "a wet evening's report lists who was stranded, and who bluffed" {
  tab = open_at(:monday_evening)
  expect tab.is_visible("Rained off") and rows(tab, ".ledger") == ["Rockery 4 0 4 0"]
  expect tab.has_text(css(".panel"), "You and Drain were caught bluffing.")
}

test "a move can't be made straight after another, as by a double click" {
  tab = open_at(:monday_evening)
  tab.click("Next morning")
  expect tab.is_disabled("Send 3 scouts")
  wait(2s)
  expect tab.is_visible("Tuesday morning") and tab.is_enabled("Send 3 scouts")
}

test "a flight is counted as it goes, and the scores wait for it to end" {
  tab = open_at(:wednesday_scouted)
  tab.click("All")
  tab.click("Launch 12 queens")
  wait(2500ms)
  expect tab.texts(css(".count dd")) == ["57", "0", "0", "0"]
  wait(3600ms)
  expect tab.texts(css(".count dd")) == ["42", "15", "0", "0"]
  expect tab.texts(css(".plaques .nests"))[0] == "0 nests" and tab.count(css(".flown")) == 2
  wait(4s)
  expect tab.texts(css(".plaques .nests"))[0] == "8 nests" and tab.count(css(".flown")) == 3
}

test "a reload in the middle of a flight goes to its report" {
  tab = open_at(:wednesday_scouted)
  tab.click("All")
  tab.click("Launch 12 queens")
  wait(1s)
  tab.reload()
  expect tab.is_visible("Your 12 queens founded 8 nests.")
}

test "someone who wants less motion doesn't sit through the flight" {
  tab = open_at(:wednesday_scouted)
  tab.set_reduced_motion(true)
  tab.click("Stay home today")
  wait(1s)
  expect tab.is_visible("You stayed home.")
}

test "the week ends with the standings, and counts once in your record" {
  tab = open_at(:wednesday_evening)
  tab.click("See the map")
  expect tab.is_disabled("Play a new week")
  tab.reload()
  expect tab.is_visible("You, Compost and Drain share the garden")
  expect rows(tab, ".ledger") == [
    "You 12 3 1 8", "Compost 12 4 0 8", "Drain 11 3 0 8", "Kerb 9 2 0 7", "Sundial 7 2 0 5",
    "Rockery 10 1 5 4",
  ]
  expect tab.texts(css(".record")) == ["Weeks won or shared: 1 of 1"]

  step(tab, "Play a new week")
  expect tab.is_visible("Monday morning") and tab.count(css(".queen")) == 12
  expect tab.has_text(css(".conditions"), "40 free sites")
  expect (tab.stored(:local, "game") else "").contains(`"record":{"played":1,"won":1}`)
}

test "at the end, every forecast is turned face up" {
  tab = open_at(:finished)
  tab.click("See what everyone knew")
  expect tab.texts(css(".reveal th"))[..4] == ["Colony", "Mon: rain", "Tue: rain", "Wed: fine"]
  cells = tab.texts(css(".reveal td"))
  expect cells[..5] == ["You", "10% 2 scouts, a bluff", "10%", "90% 2 scouts 12 flew", "90%"]
  expect cells[24] == "Rockery" and cells[25].ends_with("1 scout 4 flew")
  days = deal(306).days
  expect tab.texts(css(".reveal .hint"))
    == [0, 1, 2, 3, 4, 5].flat_map(seat => days.map(day => "{day.hints[seat].percent_fine}%"))
  tab.click("Close")
  expect tab.count(css(".reveal")) == 0
}

test "once your hand is empty, you can skip to the map" {
  tab = open_at(:monday_evening)
  expect not tab.is_visible("Skip to the map")
  step(tab, "Next morning")
  step(tab, "Send 0 scouts")
  tab.click("All")
  step(tab, "Launch 12 queens")
  step(tab, "Skip to the map")
  expect rows(tab, ".ledger").has("You 12 0 12 0")
  expect tab.texts(css(".record")) == ["Weeks won or shared: 0 of 1"]
}

test "a day can be played from the keyboard, and keys that are out of turn do nothing" {
  tab = open_at(:wednesday)
  for key in ["l", "n", "a", "2", "l"] { tab.press(key) }
  wait(1s)
  expect tab.is_visible("Stay home today")
  for key in ["left", "a", "right", "left", "left", "right"] { tab.press(key) }
  expect tab.is_visible("Launch 11 queens")
  for key in ["l", "n"] { tab.press(key) }
  expect tab.has_text(css(".your-day"), "Your 11 queens")
  tab.press("n")
  expect tab.is_visible("See what everyone knew")
}

test "the rules open and close, and keys make no moves behind them" {
  tab = open_at(:monday)
  tab.click("How to play")
  expect tab.is_visible("Sites are scarce")
  tab.press("3")
  tab.press("escape")
  expect not tab.is_visible("Sites are scarce") and tab.is_enabled("Send 3 scouts")
}

test "each step of the day is narrated" {
  tab = open_at(:wednesday)
  var heard = tab.texts(css(".narration"))
  step(tab, "Send 2 scouts")
  tab.click("All")
  for button in ["Launch 12 queens", "See the map"] {
    heard.append(tab.texts(css(".narration")))
    step(tab, button)
  }

  expect heard + tab.texts(css(".narration")) == [
    "Wednesday dawns, with 5 gulls on the fence.",
    "Scouts on the pavement: You 2, Kerb 2, Compost 1, Rockery 2, Drain 1, Sundial 2.",
    "15 eaten, 2 stranded, 40 settled. It’s Flying Ant Day!",
    "The map of new nests: You 8, Kerb 7, Compost 8, Rockery 4, Drain 8, Sundial 5. "
      + "You, Compost and Drain share the garden",
  ]
}

test "a reload keeps the game, so a move can't be taken back" {
  tab = open_tab("/")
  tab.set_frame_rate(4)
  forecast = tab.texts(css(".forecast li"))
  step(tab, "Send 1 scout")
  tab.reload()
  expect tab.texts(css(".forecast li")) == forecast and tab.is_disabled("Send 1 scout")
}

test "a second tab follows the first, and drops the cards that it had picked up" {
  first = open_at(:wednesday_scouted)
  first.click("All")
  second = open_tab("/")
  second.set_frame_rate(4)
  second.click("Queen 9")
  step(second, "Launch 9 queens")
  step(first, "Next morning")
  expect first.count(css(".queen")) == 3 and first.count(css(".queen[aria-pressed=true]")) == 0
}

test "a save that's been tampered with still gives a game" {
  expect open_week(0, "").is_visible("Monday morning")
  expect open_week(306, `"sleep",{"launch":3}`).count(css(".queen")) == 12
}

test "the game can be played when nothing can be saved" {
  tab = open_at(:monday)
  tab.set_storage_full(true)
  step(tab, "Send 2 scouts")
  step(tab, "Stay home today")
  expect tab.is_visible("Next morning")
}

test "the garden is painted, with sky above grass" {
  tab = open_at(:monday)
  step(tab, "Send 0 scouts")
  box = tab.bounding_box(css("canvas"))
  sky = tab.color_at(css("canvas"), 20.0, 4.0)
  grass = tab.color_at(css("canvas"), 2.0, box.height * 0.75)
  expect sky.b > sky.r and grass.g > grass.r and grass.g > grass.b
}
