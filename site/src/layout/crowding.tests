// In a small window, nothing covers a button or spills out of its box.
import test_tabs { BrowserTab, css }
import ../driver { open_game, step }
import ../positions { WeekKind, position, week_306 }
import ./measure { expect_no_button_covered, is_inside }
import ./screens { crowded_evening, screens }

with test_tabs

fn expect_words_inside_plaques(tab: BrowserTab) {
  for i, plaque in tab.bounding_boxes(css(".plaques li")) {
    for words in tab.bounding_boxes(css(".plaques li:nth-child({i + 1}) > *")) {
      expect is_inside(words, plaque, margin: 1.5)
    }
  }
}

test "on a smaller phone, the launch button covers no card wherever you scroll" {
  tab = open_game(position(4242, :one_lawn, moves: [:scout(3)]))
  tab.resize(320, 568)
  for _ in 0..8 {
    button = tab.bounding_box("Stay home today")
    expect not tab.bounding_boxes(css(".queen")).any(card => card.overlaps(button))
    tab.scroll_by(css("html"), 0.0, 30.0)
  }
}

test "on every screen, no button covers another wherever the page is scrolled to" {
  set_time_limit(120s)
  (width, height) = each((320, 568), (360, 640), (683, 325))
  tab = open_game(position(4242, :grounds), has_touch: true)
  tab.resize(width, height)
  for save in screens(each(WeekKind.one_lawn, WeekKind.grounds)) {
    tab.store(:local, "game", save)
    tab.scroll_by(css("html"), 0.0, -2000.0)
    loop {
      expect_no_button_covered(tab)
      panel = tab.bounding_box(css(".panel"))
      if panel.y + panel.height <= F64(height) + 1.0 { break }
      tab.scroll_by(css("html"), 0.0, 60.0)
      expect tab.bounding_box(css(".panel")).y < panel.y
    }
  }
}

test "every screen fits a phone, and the whole hand can be reached" {
  set_time_limit(120s)
  tab = open_game(week_306(:wednesday))
  tab.resize(360, 740)
  for button in ["Send 2 scouts", "Queen 12", "Launch 12 queens", "See the map"] {
    step(tab, button)
    expect not tab.overflows_horizontally(css("html"))
    expect not tab.overflows_horizontally(css(".panel"))
  }
}

test "at 320 wide, the grounds and the points fit across the panel" {
  set_time_limit(120s)
  tab = open_game(position(4242, :grounds), has_touch: true)
  tab.resize(320, 568)
  for save in screens(:grounds) {
    tab.store(:local, "game", save)
    panel = tab.bounding_box(css(".panel"))
    expect tab.bounding_boxes(css(".ground, .panel table"))
      .all(it => is_inside(it, panel, margin: 11.0))
  }
}

test "at 320 wide, each plaque's words are inside it" {
  tab = open_game(position(4242, :one_lawn, moves: [:scout(3)]))
  tab.resize(320, 568)
  expect tab.texts(css(".plaques .queens")) == ["12 queens"; 6]
  expect_words_inside_plaques(tab)
}

// These are the narrowest windows for each of the plaques' layouts.
test "from 320 wide up, each plaque's words are inside it" {
  set_time_limit(120s)
  tab = open_game(position(4242, :grounds), has_touch: true)
  for width in [320, 360, 760, 960, 1000, 1270] {
    tab.resize(width, 800)
    for save in [
      position(160, :one_lawn, quiet_days: 4, moves: [:scout(3)]),
      week_306(:wednesday_evening),
      crowded_evening(),
    ] {
      tab.store(:local, "game", save)
      expect_words_inside_plaques(tab)
    }
  }
}
