// A morning's choice is in view without scrolling.
import test_tabs { BrowserTab, css, open_blank_tab, wait }
import ../driver { open_game, step }
import ../positions { WeekKind, position, week_306 }
import ./measure { expect_no_button_covered, is_in_window, is_inside, shows_in_panel }
import ./screens { mornings }

with test_tabs

// The board cuts off whatever spills out of it.
fn expect_morning_in_view(tab: BrowserTab, width: Int, height: Int) {
  for box in tab.bounding_boxes(css(".forecast li, .board, .panel, button")) {
    expect is_in_window(box, width, height)
  }

  (board, parts) = (tab.bounding_box(css(".board")), tab.bounding_boxes(css("canvas, .plaques li")))
  expect parts.size == 7 and parts.all(part => is_inside(part, board))
  expect parts[0].height >= 120.0 and not parts[0].overlaps(parts[1])
  expect_no_button_covered(tab)
}

test "a first visit on a small phone shows each choice without scrolling" {
  tab = open_blank_tab()
  tab.set_frame_rate(4)
  tab.resize(360, 640)
  (link, grounds) = each(("/?week=4242", 0), ("/?week=4242&grounds=1", 3))
  tab.visit(link)
  wait(1s)
  expect tab.texts(css(".ground .facts")).size == grounds
  expect tab.texts(css(".scout-choices button")).size == 4
  expect_morning_in_view(tab, 360, 640)

  if grounds > 0 { tab.click(css(".flowerbed")) }
  step(tab, "Send 3 scouts")
  expect tab.texts(css(".ground .marks")).size == grounds
  expect tab.texts(css(".queen")).size == 12
  expect ["None", "All", "Stay home today"].all(button => tab.is_visible(button))
  expect_morning_in_view(tab, 360, 640)
}

test "a small phone has room for the warning of certain rain too" {
  tab = open_game(position(194, :one_lawn, quiet_days: 4, moves: [:scout(3)]))
  tab.resize(360, 640)
  expect tab.has_text(css(".panel"), "will strand")
  expect_morning_in_view(tab, 360, 640)
}

test "the morning is all in view after you've scrolled down the evening's report" {
  tab = open_game(position(194, :one_lawn, quiet_days: 3, moves: [:scout(0), :launch(0)]))
  tab.resize(360, 640)
  tab.scroll_by(css("html"), 0.0, 2000.0)
  expect tab.bounding_box(css(".forecast")).y < 0.0
  step(tab, "Next morning")
  expect_morning_in_view(tab, 360, 640)
}

test "every kind of morning fits an upright phone, from 360 by 640 up" {
  set_time_limit(120s)
  kind = each(WeekKind.one_lawn, WeekKind.grounds)
  tab = open_game(position(4242, :grounds), has_touch: true)
  for (width, height) in [
    (360, 640), (375, 667), (360, 780), (360, 840), (430, 932), (480, 640), (768, 1024),
  ] {
    tab.resize(width, height)
    for save in mornings(kind) {
      tab.store(:local, "game", save)
      expect_morning_in_view(tab, width, height)
    }
  }
}

test "a morning still fits with the notice of a damaged save" {
  set_time_limit(120s)
  tab = open_game(position(4242, :grounds), has_touch: true)
  tab.store(:local, "game", "cut short")
  tab.reload()
  for (width, height) in [(360, 640), (375, 667), (360, 780), (480, 640), (768, 1024)] {
    tab.resize(width, height)
    expect is_in_window(tab.bounding_box(css(".damage")), width, height)
    expect_morning_in_view(tab, width, height)
  }

  for width in [1024, 1100, 1366] {
    tab.resize(width, 650)
    expect shows_in_panel(tab, "Send 3 scouts", width, 650)
    expect_no_button_covered(tab)
  }
}

test "on a small laptop, the launch button shows without scrolling" {
  tab = open_game(week_306(:wednesday_scouted))
  tab.resize(1366, 650)
  button = tab.bounding_box("Stay home today")
  expect button.y + button.height <= 650.0
}

test "on a laptop, a morning with grounds fits its panel" {
  set_time_limit(120s)
  tab = open_game(position(346, :grounds, quiet_days: 5, moves: [:scout_at(3, :patio)]))
  for height in [650, 730, 780, 880] {
    tab.resize(1366, height)
    expect is_inside(tab.bounding_box("Stay home today"), tab.bounding_box(css(".panel")))
  }
}
