// A day's page fits a small phone.
import test_tabs { BoundingBox, BrowserTab, css, wait }
import ../driver { day_button, open_game }
import ../positions { opening, position, week_306 }
import ./measure { is_inside }

with test_tabs

fn expect_day_page_in_view(tab: BrowserTab) {
  page = tab.bounding_box(css("dialog"))
  expect is_inside(page, BoundingBox { x: 0.0, y: 0.0, width: 360.0, height: 640.0 })
  parts = tab.bounding_boxes(css("dialog :is(h2, .summary, table, button)"))
  expect parts.size == 6
  for i, part in parts {
    expect is_inside(part, page) and not parts[..i].any(it => it.overlaps(part))
  }

  for scroller in ["dialog", "dialog .ledger"] {
    expect not tab.overflows_horizontally(css(scroller))
    tab.scroll_by(css(scroller), 0.0, 100.0)
  }

  expect tab.bounding_boxes(css("dialog :is(h2, .summary, table, button)")) == parts
}

// These have crowded days, bluffs, days to come and days that were never reached.
test "every day's page fits a small phone, and its buttons stay put from day to day" {
  set_time_limit(120s)
  tab = open_game(position(4242, :grounds), has_touch: true)
  tab.resize(360, 640)
  tab.store(
    :local,
    "game",
    each(
      position(4242, :grounds, moves: opening + [:sleep, :scout(3)]),
      position(1410, :grounds, moves: [:scout_at(3, :flowerbed), :launch_at(12, :lawn)]),
      position(145, :one_lawn, quiet_days: 5, moves: [:scout(0), :launch(12)]),
      position(2232, :grounds, quiet_days: 7),
      week_306(:finished),
    ),
  )
  tab.tap(day_button(0))
  wait(1s)
  buttons = tab.bounding_boxes(css("dialog button"))
  for day in 0..7 {
    // A tap would shrink the button for a moment, while it's being measured.
    if day > 0 { tab.press_in("Day after", "enter") }
    expect_day_page_in_view(tab)
    expect tab.bounding_boxes(css("dialog button")) == buttons
  }
}
