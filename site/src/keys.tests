import test_tabs { css, wait }
import ./driver { day_button, open_game }
import ./positions { Progress, week_306 }

with test_tabs

test "a number key sends that many scouts" {
  set_time_limit(120s)
  for (key, sent) in [("0", "0 scouts"), ("1", "1 scout"), ("2", "2 scouts"), ("3", "3 scouts")] {
    tab = open_game(week_306(:monday))
    tab.press(key)
    expect tab.texts(css(".plaques .scouts"))[0] == sent
    tab.close()
  }
}

test "a day can be played from the keyboard, and keys that are out of turn do nothing" {
  tab = open_game(week_306(:wednesday))
  for key in ["l", "n", "a", "2", "l"] { tab.press(key) }
  wait(1s)
  expect tab.is_visible("Stay home today")
  for key in ["left", "a", "right", "left", "left", "right"] { tab.press(key) }
  expect tab.is_visible("Launch 11 queens")
  for key in ["l", "n"] { tab.press(key) }
  expect tab.has_text(css(".your-day"), "Your 11 queens")
  tab.press("n")
  expect tab.is_visible("See what everyone knew")
}

test "holding the key that skips a flight doesn't skip its report too" {
  tab = open_game(week_306(:wednesday_scouted))
  tab.click("Stay home today")
  wait(1s)
  tab.key_down("n")
  wait(1s)
  tab.key_repeat("n")
  expect tab.texts(css(".eyebrow")) == ["Wednesday evening"]
}

// Each key goes down when the week is over, and is held while another tab goes through its screens.
test "a key that's held makes no move, on any screen" {
  set_time_limit(120s)
  tab = open_game(week_306(:finished))
  for command in commands() {
    tab.key_down(command.keys)
    for progress in Progress.all {
      tab.store(:local, "game", week_306(progress))
      tab.key_repeat(command.keys)
      expect tab.stored(:local, "game") == week_306(progress)
    }

    tab.key_up(command.keys)
  }
}

test "holding an arrow goes on picking up cards, or putting them down" {
  tab = open_game(week_306(:wednesday_scouted))
  for (key, repeats, button) in [("right", 4, "Launch 5 queens"), ("left", 2, "Launch 2 queens")] {
    tab.key_down(key)
    for _ in 0..repeats { tab.key_repeat(key) }
    tab.key_up(key)
    expect tab.is_visible(button)
  }
}

test "in a small window, the card that Tab reaches isn't hidden behind the launch button" {
  tab = open_game(week_306(:wednesday_scouted))
  tab.resize(360, 640)

  // The masthead has three buttons, then come the seven days, and then "None" and "All".
  for _ in 0..13 { tab.press("tab") }
  expect tab.is_focused("Queen 1")
  expect not tab.bounding_box("Queen 1").overlaps(tab.bounding_box("Stay home today"))
}

// The second size is a small laptop's, zoomed to 200%.
test "on every screen, Tab shows each button that it reaches" {
  set_time_limit(120s)
  (width, height) = each((360, 640), (683, 325), (375, 553))
  tab = open_game(week_306(:monday))
  tab.resize(width, height)
  focused = css(".panel button:focus")
  for progress in Progress.all {
    tab.store(:local, "game", week_306(progress))
    tab.focus(day_button(6))
    for _ in tab.texts(css(".panel button:enabled")) {
      tab.press("tab")
      if tab.is_visible(css(".ledger:focus-within")) { tab.press("tab") }
      box = tab.bounding_box(focused)
      expect 0.0 < box.y + box.height / 2.0 < F64(height)
      if tab.is_visible(css(".primary:not(:focus)")) {
        expect not box.overlaps(tab.bounding_box(css(".primary")))
      }
    }
  }
}
