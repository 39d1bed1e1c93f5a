import test_tabs { css, wait }
import ./driver { Progress, open_at }

with test_tabs

test "holding the key that skips a flight doesn't skip its report too" {
  tab = open_at(:wednesday_scouted)
  tab.click("Stay home today")
  wait(1s)
  tab.key_down("n")
  wait(1s)
  tab.key_repeat("n")
  expect tab.texts(css(".eyebrow")) == ["Wednesday evening"]
}

// Each key goes down when the week is over, and is held while another tab goes through its screens.
test "a key that's held makes no move, on any screen" {
  set_time_limit(120s)
  tab = open_at(:finished)
  for command in commands {
    tab.key_down(command.keys)
    for progress in Progress.all {
      save = "\{\"week\":306,\"moves\":[{progress.moves}]\}"
      tab.store(:local, "game", save)
      tab.key_repeat(command.keys)
      expect tab.stored(:local, "game") == save
    }

    tab.key_up(command.keys)
  }
}

test "holding an arrow goes on picking up cards, or putting them down" {
  tab = open_at(:wednesday_scouted)
  for (key, repeats, button) in [("right", 4, "Launch 5 queens"), ("left", 2, "Launch 2 queens")] {
    tab.key_down(key)
    for _ in 0..repeats { tab.key_repeat(key) }
    tab.key_up(key)
    expect tab.is_visible(button)
  }
}

test "in a small window, the card that Tab reaches isn't hidden behind the launch button" {
  tab = open_at(:wednesday_scouted)
  tab.resize(360, 640)
  for _ in 0..6 { tab.press("tab") }
  expect tab.is_focused("Queen 1")
  expect not tab.bounding_box("Queen 1").overlaps(tab.bounding_box("Stay home today"))
}
