// The notice that a save couldn't be read.
import test_tabs { BrowserTab, css, open_tab, wait }
import ../driver { Progress, open_save, opening, quiet_week, step }

with test_tabs

const words = "Your saved game couldn’t be read. Playing on starts a new week and a new record."

fn good_save() -> Text { quiet_week(4242, 0, opening, layout: :three_grounds) }

fn cut_save(lost: Int = 10) -> Text { good_save().first_bytes(good_save().size - lost) }

test "a save that's been cut short brings a notice, and is left alone until you move" {
  set_time_limit(120s)
  tab = open_save(cut_save())
  tab.set_frame_rate(1)
  expect tab.is_visible("Monday morning") and tab.is_visible(words)
  wait(1m)
  expect tab.is_visible(words) and tab.stored(:local, "game") == cut_save()
  tab.reload()
  expect tab.is_visible(words)

  tab.click("Send 1 scout")
  expect not tab.is_visible(words)
  tab.reload()
  expect not tab.is_visible(words) and tab.is_enabled("Stay home today")
}

test "someone with no save, or a good one, gets no notice" {
  set_time_limit(120s)
  expect not open_tab(each("/", "/?week=77"), browser: "newcomer").is_visible(words)
  for save in [good_save(), Progress.wednesday.save()] {
    expect not open_save(save).is_visible(words)
  }
}
