import test_tabs { wait }
import ./driver { open_game }
import ./positions { week_306 }

test "sound starts off, and a whole flight plays out with it on" with test_tabs {
  set_time_limit(120s)
  tab = open_game(week_306(:wednesday_scouted))
  expect tab.attribute("Sound", "aria-pressed") == "false"
  tab.click("Sound")
  expect tab.attribute("Sound", "aria-pressed") == "true"
  tab.click("All")
  tab.click("Launch 12 queens")
  wait(11s)
  expect tab.is_visible("It’s Flying Ant Day!")
}
