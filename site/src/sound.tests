import browser
import test_tabs { BrowserTab, wait }
import ./driver { open_at, open_save, quiet_week }

test "sound starts off, and a whole flight plays out with it on" with test_tabs {
  set_time_limit(120s)
  tab = open_at(:wednesday_scouted)
  expect tab.attribute("Sound", "aria-pressed") == "false"
  tab.click("Sound")
  expect tab.attribute("Sound", "aria-pressed") == "true"
  tab.click("All")
  tab.click("Launch 12 queens")
  wait(11s)
  expect tab.is_visible("It’s Flying Ant Day!")
}

// Keeps the pitch that each note starts on.
type Ear { pitches: List<F64> = [] }

Ear is Speaker {
  fn chirp(edit self, _wave: OscillatorType, from_pitch: F64, _to_pitch: F64, _seconds: F64) {
    @pitches.push(from_pitch)
  }
}

// On week 194's Thursday, 41 queens fly. The gulls eat 15, and the rest settle.
fn open_thursday() -> BrowserTab { open_save(quiet_week(194, 3, [:scout(0)])) }

test "the film plays a note for each queen" with test_tabs, Speaker = Ear {} {
  set_time_limit(120s)
  tab = open_thursday()
  tab.click("Sound")
  expect Speaker.pitches.size == 1
  tab.click("Stay home today")
  wait(11s)
  expect Speaker.pitches.size == 1 + 41 and Speaker.pitches.count(it => it == 1500.0) == 15
}

fn open_still_thursday() -> BrowserTab {
  tab = open_thursday()
  tab.set_reduced_motion(true)
  tab
}

test "with less motion, the notes play over the report" with test_tabs, Speaker = Ear {} {
  set_time_limit(120s)
  tab = open_still_thursday()
  tab.click("Sound")
  tab.click("Stay home today")
  wait(11s)
  expect tab.is_visible("Thursday evening") and Speaker.pitches.size == 1 + 41
}

test "with less motion, the report shows at once" with test_tabs {
  tab = open_still_thursday()
  tab.click("Stay home today")
  expect tab.is_visible("Thursday evening")
}

test "with less motion and Sound off, there are no notes" with test_tabs, Speaker = Ear {} {
  set_time_limit(120s)
  tab = open_still_thursday()
  tab.click("Stay home today")
  wait(11s)
  expect tab.is_visible("Thursday evening") and Speaker.pitches.is_empty()
}
