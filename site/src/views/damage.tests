// The notice that a save couldn't be read.
import test_tabs { BrowserTab, css, open_tab, wait }
import ../driver { Progress, open_save, opening, quiet_week, step }

with test_tabs

const words = "Your saved game couldn’t be read. Playing on starts a new week and a new record."

fn good_save() -> Text { quiet_week(4242, 0, opening, layout: :three_grounds) }

fn cut_save(lost: Int = 10) -> Text { good_save().first_bytes(good_save().size - lost) }

test "a save that's been cut short brings a notice, and is left alone until you move" {
  set_time_limit(120s)
  tab = open_save(cut_save())
  tab.set_frame_rate(1)
  expect tab.is_visible("Monday morning") and tab.is_visible(words)
  wait(1m)
  expect tab.is_visible(words) and tab.stored(:local, "game") == cut_save()
  tab.reload()
  expect tab.is_visible(words)

  tab.click("Send 1 scout")
  expect not tab.is_visible(words)
  tab.reload()
  expect not tab.is_visible(words) and tab.is_enabled("Stay home today")
}

test "someone with no save, or a good one, gets no notice" {
  set_time_limit(120s)
  expect not open_tab(each("/", "/?week=77"), browser: "newcomer").is_visible(words)
  for save in [good_save(), Progress.wednesday.save()] {
    expect not open_save(save).is_visible(words)
  }
}

fn damaged_saves() -> List<Text> {
  [
    cut_save(1),
    cut_save(good_save().size),
    good_save().replace("4242", "0"),
    good_save().replace("flowerbed", "pond"),
    "null",
  ]
}

// In the last two, it's damaged while the page is open, which a frozen tab doesn't hear of.
type Arrival = reload | link | bad_link | heard | unheard

test "however you come on a save that can't be read, you're told before anything replaces it" {
  set_time_limit(120s)
  arrival = each(Arrival.all)
  tab = open_save(good_save())
  for save in damaged_saves() {
    tab.store(:local, "game", save, is_heard: arrival == :heard)
    match arrival {
      :reload => tab.reload()
      :link => tab.visit("/?week=77&grounds=1")
      :bad_link => tab.visit("/?week=soon")
      :heard => {}
      :unheard => tab.press("n")
    }

    wait(1s)
    expect tab.is_visible(words) and tab.stored(:local, "game") == save
    if arrival == :link { expect tab.is_visible("Week 77") }

    week = tab.texts(css(".masthead small"))
    tab.press("1")
    tab.reload()
    expect not tab.is_visible(words) and tab.texts(css(".masthead small")) == week
    tab.store(:local, "game", good_save())
  }
}
