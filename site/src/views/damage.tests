// The notice that a save couldn't be read.
import test_tabs { BrowserTab, css, open_tab, wait }
import ../driver { open_game, step }
import ../positions { opening, position, week_306 }

with test_tabs

const words = "Your saved game couldn’t be read. Playing on starts a new week and a new record."

fn good_save() -> Text { position(4242, :grounds, moves: opening) }

fn cut_save(lost: Int = 10) -> Text { good_save().first_bytes(good_save().size - lost) }

test "a save that's been cut short brings a notice, and is left alone until you move" {
  set_time_limit(120s)
  tab = open_game(cut_save())
  tab.set_frame_rate(1)
  expect tab.is_visible("Monday morning") and tab.is_visible(words)
  wait(1m)
  expect tab.is_visible(words) and tab.stored(:local, "game") == cut_save()
  tab.reload()
  expect tab.is_visible(words)

  tab.click("Send 1 scout")
  expect not tab.is_visible(words)
  tab.reload()
  expect not tab.is_visible(words) and tab.is_enabled("Stay home today")
}

test "someone with no save, or a good one, gets no notice" {
  set_time_limit(120s)
  expect not open_tab(each("/", "/?week=77"), browser: "newcomer").is_visible(words)
  for save in [good_save(), week_306(:wednesday)] { expect not open_game(save).is_visible(words) }
}

fn damaged_saves() -> List<Text> {
  [
    cut_save(1),
    cut_save(good_save().size),
    good_save().replace("4242", "0"),
    good_save().replace("flowerbed", "pond"),
    "null",
  ]
}

test "however you come on a save that can't be read, you're told before anything replaces it" {
  set_time_limit(120s)
  address = each("/", "/?week=77", "/?week=77&grounds=1", "/?week=soon")
  tab = open_game(good_save())
  for save in damaged_saves() {
    tab.store(:local, "game", save)
    tab.visit(address)
    wait(1s)
    expect tab.is_visible(words) and tab.stored(:local, "game") == save
    expect tab.is_visible("Week 77") == address.contains("77")
    expect tab.is_visible(css(".grounds")) == (address != "/?week=77")

    week = tab.texts(css(".masthead small"))
    tab.press("1")
    tab.reload()
    expect not tab.is_visible(words) and tab.texts(css(".masthead small")) == week
  }
}

test "a tab that's open when its save is damaged loses nothing, so it gives no notice" {
  set_time_limit(120s)
  tab = open_game(good_save())
  is_heard = each(true, false)
  for save in damaged_saves() {
    tab.store(:local, "game", good_save())
    tab.store(:local, "game", save, is_heard: is_heard)
    expect not tab.is_visible(words) and tab.stored(:local, "game") == save
    step(tab, "Next morning")
    expect tab.stored(:local, "game") == position(4242, :grounds, moves: opening + [:sleep])
  }
}

test "closing the notice leaves the save alone, so a reload brings it back" {
  tab = open_game(cut_save())
  tab.click("Close notice")
  expect not tab.is_visible(words) and tab.stored(:local, "game") == cut_save()
  tab.reload()
  expect tab.is_visible(words)
}

test "playing on takes the notice away, even in another tab or when nothing can be saved" {
  set_time_limit(120s)
  tab = open_game(cut_save())
  other = open_tab("/")
  is_full = each(false, true)
  tab.set_storage_full(is_full)
  step(tab, each("Send 1 scout", "New week"))
  expect not tab.is_visible(words) and other.is_visible(words) == is_full
}
