import test_tabs { css, wait }
import ../driver { open_game }
import ../positions { week_306 }

with test_tabs

test "a flight is counted as it goes, and the scores wait for it to end" {
  set_time_limit(120s)
  tab = open_game(week_306(:wednesday_scouted))
  tab.click("All")
  tab.click("Launch 12 queens")
  wait(2500ms)
  expect tab.texts(css(".count dd")) == ["57", "0", "0", "0"]
  wait(3600ms)
  expect tab.texts(css(".count dd")) == ["42", "15", "0", "0"]
  expect tab.texts(css(".plaques .nests"))[0] == "0 nests" and tab.count(css(".flown")) == 2
  expect tab.has_text(css(".narration"), "Scouts on the pavement")
  wait(4s)
  expect tab.texts(css(".plaques .nests"))[0] == "8 nests" and tab.count(css(".flown")) == 3
}

test "a reload in the middle of a flight goes to its report" {
  set_time_limit(120s)
  tab = open_game(week_306(:wednesday_scouted))
  tab.click("All")
  tab.click("Launch 12 queens")
  wait(1s)
  tab.reload()
  expect tab.is_visible("Your 12 queens founded 8 nests.")
}

test "someone who wants less motion doesn't sit through the flight" {
  tab = open_game(week_306(:wednesday_scouted))
  tab.set_reduced_motion(true)
  tab.click("Stay home today")
  wait(1s)
  expect tab.is_visible("You stayed home.")
}
