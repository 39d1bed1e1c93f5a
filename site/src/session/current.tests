import test_tabs { BrowserTab, css, open_blank_tab, open_tab, wait }
import ../driver { open_game, step }
import ../positions { position, week_306 }

with test_tabs

test "a move can't be made straight after another, as by a double click" {
  tab = open_game(week_306(:monday_evening))
  tab.click("Next morning")
  expect tab.is_disabled("Send 3 scouts")
  wait(2s)
  expect tab.is_visible("Tuesday morning") and tab.is_enabled("Send 3 scouts")
}

test "a reload keeps the game, so a move can't be taken back" {
  set_time_limit(120s)
  tab = open_tab("/")
  tab.set_frame_rate(4)
  forecast = tab.texts(css(".forecast li"))
  step(tab, "Send 1 scout")
  tab.reload()
  expect tab.texts(css(".forecast li")) == forecast and tab.is_disabled("Send 1 scout")
}

test "a first visit's week is kept, even before a move is made" {
  tab = open_tab("/")
  week = tab.texts(css(".masthead small"))
  tab.reload()
  expect tab.texts(css(".masthead small")) == week
}

fn expect_another_tab_to_match(tab: BrowserTab) {
  (other, parts) = (open_tab("/"), css(".masthead, .forecast, main"))
  expect other.texts(parts) == tab.texts(parts)
  other.close()
}

test "however you arrive, and after every step, another tab opens on the game that you see" {
  set_time_limit(120s)
  tab = open_tab(each("/", "/?week=77", "/?week=soon"))
  tab.set_frame_rate(4)
  expect_another_tab_to_match(tab)
  for button in ["New week", "Send 1 scout", "Stay home today", "Next morning"] {
    step(tab, button)
    expect_another_tab_to_match(tab)
  }
}

test "a second tab follows the first, and drops the cards that it had picked up" {
  set_time_limit(120s)
  first = open_game(week_306(:wednesday_scouted))
  first.click("All")
  second = open_tab("/")
  second.set_frame_rate(4)
  second.click("Queen 9")
  step(second, "Launch 9 queens")
  step(first, "Next morning")
  expect first.count(css(".queen")) == 3 and first.count(css(".queen[aria-pressed=true]")) == 0
}

test "when two tabs launch together one flight is saved, and when both end the week it counts once" {
  set_time_limit(120s)
  first = open_game(week_306(:wednesday_scouted))
  second = open_tab("/")
  second.set_frame_rate(4)
  first.click("All")
  second.click("Queen 9")
  for tab in [first, second] { tab.press("l") }
  first.click("Skip ahead")
  for tab in [first, second] { expect tab.is_visible("Your 12 queens founded 8 nests.") }

  for tab in [second, first] { tab.press("n") }
  for tab in [first, second] {
    expect tab.texts(css(".record")) == ["Weeks won or shared: 1 of 1"]
  }

  expect (first.stored(:local, "game") else "").contains(`{"scout":2},{"launch":12},"sleep"]`)
}

// A tab that's frozen, or in the back/forward cache, doesn't hear of another tab's moves.
test "a tab that has fallen behind catches up, and changes nothing in a game that it hasn't shown" {
  set_time_limit(120s)
  (moves, buttons): (List<SavedMove>, List<Text>) = each(
    ([:scout(0)], ["Stay home today"]),
    ([:scout(0), :launch(12)], ["Skip to the map", "Skip the rest"]),
    ([], ["New week"]),
  )
  tab = open_game(position(306, :by_seat, moves: moves))
  tab.store(:local, "game", position(22, :by_seat, moves: [:scout(1)]), is_heard: false)
  for button in buttons { step(tab, button) }
  expect tab.is_visible("Week 22") and tab.is_enabled("Stay home today")
  expect (tab.stored(:local, "game") else "").contains(`"moves":[{"scout":1}]`)
}

test "a save that's been tampered with still gives a game" {
  set_time_limit(120s)
  unreadable = open_game(`{"week":0,"moves":[]}`)
  expect unreadable.is_visible("Monday morning")
  expect unreadable.stored(:local, "game") == `{"week":0,"moves":[]}`
  step(unreadable, "Send 1 scout")
  expect unreadable.is_enabled("Stay home today")
  expect open_game(`{"week":306,"moves":["sleep",{"launch":3}]}`).count(css(".queen")) == 12
}

test "a newcomer can play even if their first week can't be saved" {
  tab = open_blank_tab()
  tab.set_frame_rate(4)
  tab.set_storage_full(true)
  tab.visit("/")
  step(tab, "Send 2 scouts")
  expect tab.is_enabled("Stay home today")
}

test "the game can be played when nothing can be saved" {
  tab = open_game(week_306(:monday))
  tab.set_storage_full(true)
  step(tab, "Send 2 scouts")
  step(tab, "Stay home today")
  expect tab.is_visible("Next morning")
}
