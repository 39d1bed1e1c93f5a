import browser
import test_tabs { BrowserTab, css, wait }
import ./driver { open_game }
import ./positions { position }

with test_tabs, Speaker = Ear {}

// Keeps the pitch that each note starts on.
type Ear { pitches: List<F64> = [] }

Ear is Speaker {
  fn chirp(edit self, _wave: OscillatorType, from_pitch: F64, _to_pitch: F64, _seconds: F64) {
    @pitches.push(from_pitch)
  }
}

// On week 194's Thursday, 41 queens fly. The gulls eat 15, and the rest settle.
fn thursday() -> Text { position(194, :one_lawn, quiet_days: 3, moves: [:scout(0)]) }

test "the film plays a note for each queen" {
  set_time_limit(120s)
  tab = open_game(thursday())
  tab.click("Sound")
  expect Speaker.pitches.size == 1
  tab.click("Stay home today")
  wait(11s)
  expect Speaker.pitches.size == 1 + 41 and Speaker.pitches.count(it => it == 1500.0) == 15
}

test "with less motion, the notes play over the report" {
  set_time_limit(120s)
  tab = open_game(thursday())
  tab.set_reduced_motion(true)
  tab.click("Sound")
  tab.click("Stay home today")
  wait(11s)
  expect tab.is_visible("Thursday evening") and Speaker.pitches.size == 1 + 41
}

test "with less motion, the report shows at once, and only a double click is held up" {
  tab = open_game(thursday())
  tab.set_reduced_motion(true)
  for button in ["Sound", "All", "Launch 12 queens"] { tab.click(button) }
  expect tab.is_visible("Thursday evening")
  expect tab.is_disabled("Next morning") and tab.is_disabled("Skip to the map")
  wait(1s)
  tab.click("Next morning")
  expect tab.is_visible("Friday morning")
}

test "with less motion and Sound off, there are no notes" {
  set_time_limit(120s)
  tab = open_game(thursday())
  tab.set_reduced_motion(true)
  tab.click("Stay home today")
  wait(11s)
  expect tab.is_visible("Thursday evening") and Speaker.pitches.is_empty()
}

// Launches your whole hand, and gives the notes that come in each second after that.
fn listen_to_flight(week: Int, day: Int, is_still: Bool) -> List<List<F64>> {
  tab = open_game(position(week, :one_lawn, quiet_days: day, moves: [:scout(0)]))
  tab.set_reduced_motion(is_still)
  for button in ["Sound", "All", "Launch 12 queens"] { tab.click(button) }
  seconds = List.filled_by(11, _ => {
    heard = Speaker.pitches.size
    wait(1s)
    Speaker.pitches[heard..].map(it => it)
  })

  expect tab.texts(css(".today .detail")) == ["{seconds.sum(it => it.size)} flew"]
  tab.close()
  seconds
}

// These are a lone flight, a wet one, one that has sites to spare, and one that overfills the lawn.
test "any flight has a note for each queen, and sounds the same with less motion" {
  set_time_limit(120s)
  (week, day) = each((194, 0), (160, 0), (194, 3), (22, 1))
  expect listen_to_flight(week, day, true) == listen_to_flight(week, day, false)
}

type Exit = next_morning | skip_to_map | new_week | other_tab | reload | sound_off

test "however you leave a report part way through its notes, the rest aren't played" {
  set_time_limit(120s)
  tab = open_game(thursday())
  tab.set_reduced_motion(true)
  for button in ["Sound", "All", "Launch 12 queens"] { tab.click(button) }
  wait(5s)
  expect 1 < Speaker.pitches.size < 1 + 53
  match each(Exit.all) {
    :next_morning => tab.click("Next morning")
    :skip_to_map => for button in ["Skip to the map", "Skip the rest"] { tab.click(button) }
    :new_week => for button in ["New week", "Abandon it"] { tab.click(button) }
    :other_tab => tab.store(:local, "game", position(194, :one_lawn, quiet_days: 4, moves: [
      :scout(0), :launch(12),
    ]))
    :reload => {
      tab.reload()
      tab.click("Sound")
    }
    :sound_off => tab.click("Sound")
  }

  heard = Speaker.pitches.size
  wait(10s)
  expect Speaker.pitches.size == heard
}
