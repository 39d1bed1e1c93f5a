// Measures the page in small windows.
import json
import test_tabs { BoundingBox, BrowserTab, css, open_blank_tab, wait }
import ./driver { day_button, open_game, scroll_to_end, skip_to_map, step }
import ./positions { Progress, WeekKind, opening, position, week_306 }
import ./save { Save }
import ./week { WeekNumber }

with test_tabs

fn is_inside(box: BoundingBox, outer: BoundingBox, margin: F64 = 0.0) -> Bool {
  outer.x + margin <= box.x
    and box.x + box.width <= outer.x + outer.width - margin
    and outer.y <= box.y
    and box.y + box.height <= outer.y + outer.height
}

fn expect_no_button_covered(tab: BrowserTab) {
  buttons = tab.bounding_boxes(css("button"))
  for i, button in buttons { expect buttons[..i].filter(it => it.overlaps(button)) == [] }
}

// The board cuts off whatever spills out of it.
fn expect_morning_in_view(tab: BrowserTab, width: Int, height: Int) {
  for box in tab.bounding_boxes(css(".forecast li, .board, .panel, button")) {
    expect is_in_window(box, width, height)
  }

  (board, parts) = (tab.bounding_box(css(".board")), tab.bounding_boxes(css("canvas, .plaques li")))
  expect parts.size == 7 and parts.all(part => is_inside(part, board))
  expect parts[0].height >= 120.0 and not parts[0].overlaps(parts[1])
  expect_no_button_covered(tab)
}

fn expect_words_inside_plaques(tab: BrowserTab) {
  for i, plaque in tab.bounding_boxes(css(".plaques li")) {
    for words in tab.bounding_boxes(css(".plaques li:nth-child({i + 1}) > *")) {
      expect is_inside(words, plaque, margin: 1.5)
    }
  }
}

test "a first visit on a small phone shows each choice without scrolling" {
  tab = open_blank_tab()
  tab.set_frame_rate(4)
  tab.resize(360, 640)
  (link, grounds) = each(("/?week=4242", 0), ("/?week=4242&grounds=1", 3))
  tab.visit(link)
  wait(1s)
  expect tab.texts(css(".ground .facts")).size == grounds
  expect tab.texts(css(".scout-choices button")).size == 4
  expect_morning_in_view(tab, 360, 640)

  if grounds > 0 { tab.click(css(".flowerbed")) }
  step(tab, "Send 3 scouts")
  expect tab.texts(css(".ground .marks")).size == grounds
  expect tab.texts(css(".queen")).size == 12
  expect ["None", "All", "Stay home today"].all(button => tab.is_visible(button))
  expect_morning_in_view(tab, 360, 640)
}

test "a small phone has room for the warning of certain rain too" {
  tab = open_game(position(194, :one_lawn, quiet_days: 4, moves: [:scout(3)]))
  tab.resize(360, 640)
  expect tab.has_text(css(".panel"), "will strand")
  expect_morning_in_view(tab, 360, 640)
}

test "the morning is all in view after you've scrolled down the evening's report" {
  tab = open_game(position(194, :one_lawn, quiet_days: 3, moves: [:scout(0), :launch(0)]))
  tab.resize(360, 640)
  tab.scroll_by(css("html"), 0.0, 2000.0)
  expect tab.bounding_box(css(".forecast")).y < 0.0
  step(tab, "Next morning")
  expect_morning_in_view(tab, 360, 640)
}

test "on a smaller phone, the launch button covers no card wherever you scroll" {
  tab = open_game(position(4242, :one_lawn, moves: [:scout(3)]))
  tab.resize(320, 568)
  for _ in 0..8 {
    button = tab.bounding_box("Stay home today")
    expect not tab.bounding_boxes(css(".queen")).any(card => card.overlaps(button))
    tab.scroll_by(css("html"), 0.0, 30.0)
  }
}

test "at 320 wide, each plaque's words are inside it" {
  tab = open_game(position(4242, :one_lawn, moves: [:scout(3)]))
  tab.resize(320, 568)
  expect tab.texts(css(".plaques .queens")) == ["12 queens"; 6]
  expect_words_inside_plaques(tab)
}

// Both steps of each kind of morning: the first, a later one, certain rain, certainly fine, and one
// with an empty hand. In week 346, all six mark one ground on a day that's certainly fine.
fn mornings(kind: WeekKind) -> List<Text> {
  var saves = List<Text>()
  for (week, days) in [(4242, 0), (306, 2), (194, 4), (160, 4)] {
    saves.push(position(week, kind, quiet_days: days))
    saves.push(position(week, kind, quiet_days: days, moves: [:scout(3)]))
  }

  saves.push(position(160, kind, quiet_days: 3, moves: [:scout(3), :launch(12), :sleep]))
  saves.push(position(160, kind, quiet_days: 3, moves: [:scout(3), :launch(12), :sleep, :scout(3)]))
  if kind == :grounds {
    saves.push(position(346, kind, quiet_days: 5, moves: [:scout_at(3, :patio)]))
  }

  saves
}

fn crowded_evening() -> Text { position(4242, :grounds, moves: [:scout(3), :launch(12)]) }

// The last is an evening with an empty hand, which has two buttons.
fn screens(kind: WeekKind) -> List<Text> {
  if kind == :grounds {
    return mornings(kind) + [position(2232, kind, quiet_days: 7), crowded_evening()]
  }

  mornings(kind)
    + Progress.all.map(it => week_306(it))
    + [position(306, :one_lawn, moves: [:scout(3), :launch(12)])]
}

test "every kind of morning fits an upright phone, from 360 by 640 up" {
  set_time_limit(120s)
  kind = each(WeekKind.one_lawn, WeekKind.grounds)
  tab = open_game(position(4242, :grounds), has_touch: true)
  for (width, height) in [
    (360, 640), (375, 667), (360, 780), (360, 840), (430, 932), (480, 640), (768, 1024),
  ] {
    tab.resize(width, height)
    for save in mornings(kind) {
      tab.store(:local, "game", save)
      expect_morning_in_view(tab, width, height)
    }
  }
}

test "on every screen, no button covers another wherever the page is scrolled to" {
  set_time_limit(120s)
  (width, height) = each((320, 568), (360, 640), (683, 325))
  tab = open_game(position(4242, :grounds), has_touch: true)
  tab.resize(width, height)
  for save in screens(each(WeekKind.one_lawn, WeekKind.grounds)) {
    tab.store(:local, "game", save)
    tab.scroll_by(css("html"), 0.0, -2000.0)
    loop {
      expect_no_button_covered(tab)
      panel = tab.bounding_box(css(".panel"))
      if panel.y + panel.height <= F64(height) + 1.0 { break }
      tab.scroll_by(css("html"), 0.0, 60.0)
      expect tab.bounding_box(css(".panel")).y < panel.y
    }
  }
}

// These are the narrowest windows for each of the plaques' layouts.
test "from 320 wide up, each plaque's words are inside it" {
  set_time_limit(120s)
  tab = open_game(position(4242, :grounds), has_touch: true)
  for width in [320, 360, 760, 960, 1000, 1270] {
    tab.resize(width, 800)
    for save in [
      position(160, :one_lawn, quiet_days: 4, moves: [:scout(3)]),
      week_306(:wednesday_evening),
      crowded_evening(),
    ] {
      tab.store(:local, "game", save)
      expect_words_inside_plaques(tab)
    }
  }
}

test "on a laptop, a morning with grounds fits its panel" {
  set_time_limit(120s)
  tab = open_game(position(346, :grounds, quiet_days: 5, moves: [:scout_at(3, :patio)]))
  for height in [650, 730, 780, 880] {
    tab.resize(1366, height)
    expect is_inside(tab.bounding_box("Stay home today"), tab.bounding_box(css(".panel")))
  }
}

test "at 320 wide, the grounds and the points fit across the panel" {
  set_time_limit(120s)
  tab = open_game(position(4242, :grounds), has_touch: true)
  tab.resize(320, 568)
  for save in screens(:grounds) {
    tab.store(:local, "game", save)
    panel = tab.bounding_box(css(".panel"))
    expect tab.bounding_boxes(css(".ground, .panel table"))
      .all(it => is_inside(it, panel, margin: 11.0))
  }
}

fn expect_day_page_in_view(tab: BrowserTab) {
  page = tab.bounding_box(css("dialog"))
  expect is_inside(page, BoundingBox { x: 0.0, y: 0.0, width: 360.0, height: 640.0 })
  parts = tab.bounding_boxes(css("dialog :is(h2, .summary, table, button)"))
  expect parts.size == 6
  for i, part in parts {
    expect is_inside(part, page) and not parts[..i].any(it => it.overlaps(part))
  }

  for scroller in ["dialog", "dialog .ledger"] {
    expect not tab.overflows_horizontally(css(scroller))
    tab.scroll_by(css(scroller), 0.0, 100.0)
  }

  expect tab.bounding_boxes(css("dialog :is(h2, .summary, table, button)")) == parts
}

// These have crowded days, bluffs, days to come and days that were never reached.
test "every day's page fits a small phone, and its buttons stay put from day to day" {
  set_time_limit(120s)
  tab = open_game(position(4242, :grounds), has_touch: true)
  tab.resize(360, 640)
  tab.store(
    :local,
    "game",
    each(
      position(4242, :grounds, moves: opening + [:sleep, :scout(3)]),
      position(1410, :grounds, moves: [:scout_at(3, :flowerbed), :launch_at(12, :lawn)]),
      position(145, :one_lawn, quiet_days: 5, moves: [:scout(0), :launch(12)]),
      position(2232, :grounds, quiet_days: 7),
      week_306(:finished),
    ),
  )
  tab.tap(day_button(0))
  wait(1s)
  buttons = tab.bounding_boxes(css("dialog button"))
  for day in 0..7 {
    // A tap would shrink the button for a moment, while it's being measured.
    if day > 0 { tab.press_in("Day after", "enter") }
    expect_day_page_in_view(tab)
    expect tab.bounding_boxes(css("dialog button")) == buttons
  }
}

fn is_in_window(box: BoundingBox, width: Int, height: Int) -> Bool {
  is_inside(box, BoundingBox { x: 0.0, y: 0.0, width: F64(width), height: F64(height) })
}

// Whether it can all be seen, and so hasn't been scrolled out of the window or out of its panel.
fn shows_in_panel(tab: BrowserTab, target: Str, width: Int, height: Int) -> Bool {
  box = tab.bounding_box(target)
  is_inside(box, tab.bounding_box(css(".panel"))) and is_in_window(box, width, height)
}

fn six_colonies_flown() -> Text { position(818032, :grounds, quiet_days: 1, moves: opening) }

test "on a small laptop, a big flight's report shows Next morning, and the rest can be reached" {
  set_time_limit(120s)
  (width, height) = each((1366, 650), (1280, 720), (1024, 690))
  (save, row_count, points) =
    each((position(4242, :grounds, moves: opening), 5, 27), (six_colonies_flown(), 6, 24))
  tab = open_game(save)
  tab.resize(width, height)
  expect tab.has_text(css(".your-day"), "for {points} points")
  expect tab.count(css(".ledger tbody tr")) == row_count

  var unseen = List.filled_by(row_count, i => css(".ledger tbody tr:nth-child({i + 1})"))
  unseen.extend([css(".panel .aside"), "Skip to the map"])
  for _ in 0..8 {
    expect shows_in_panel(tab, "Next morning", width, height)
    button = tab.bounding_box("Next morning")
    unseen.retain(it => {
      not shows_in_panel(tab, it, width, height) or tab.bounding_box(it).overlaps(button)
    })

    tab.scroll_by(css(".panel"), 0.0, 40.0)
  }

  expect unseen == []
}

test "on a small laptop, the map shows Play a new week after you've scrolled down to skip" {
  set_time_limit(120s)
  (width, height) = each((1366, 650), (1280, 720), (1024, 690))
  tab = open_game(position(4242, :grounds, moves: opening))
  tab.resize(width, height)
  skip_to_map(tab)
  expect tab.texts(css(".plaques .points"))[0] == "27 points"
  expect shows_in_panel(tab, "Play a new week", width, height)
}

// Every report of a week, and then its map. You launch your whole hand on the day that's given.
fn reports_and_map(week: WeekNumber, kind: WeekKind, day: Int) -> List<Text> {
  var save =
    json.decode<Save>(position(week, kind, quiet_days: day, moves: [:scout(3), :launch(12)]))
  save.finish()
  List
    .filled_by(save.moves.size, i => Save { ..save, moves: save.moves[..=i] })
    .filter(it => it.replay().phase is :evening | :over)
    .map(it => json.encode(it))
}

test "from 1024 by 650 up, every report and map shows its main button, and covers no other" {
  set_time_limit(120s)
  (week, kind, day) = each((818032, WeekKind.grounds, 1), (4242, :grounds, 0), (306, :one_lawn, 2))
  tab = open_game(position(4242, :grounds), has_touch: true)
  for save in reports_and_map(week, kind, day) {
    tab.store(:local, "game", save)
    for (width, height) in [(1024, 650), (1100, 650), (1366, 650), (1280, 720), (1920, 1080)] {
      tab.resize(width, height)
      expect shows_in_panel(tab, css(".panel .primary"), width, height)
      expect_no_button_covered(tab)
    }
  }

  expect tab.is_visible("Play a new week")
}

fn expect_report_in_view(tab: BrowserTab, width: Int, height: Int) {
  (header, button) = (css(".panel header"), css(".panel .primary"))
  expect shows_in_panel(tab, header, width, height) and shows_in_panel(tab, button, width, height)
  expect not tab.bounding_box(header).overlaps(tab.bounding_box(button))
  expect_no_button_covered(tab)
}

test "on a phone on its side, you see the flight and then its report" {
  set_time_limit(120s)
  (width, height) = each((844, 390), (667, 375))
  is_still = each(false, true)
  tab = open_game(position(4242, :grounds), has_touch: true)
  tab.set_reduced_motion(is_still)
  tab.resize(width, height)
  tab.store(:local, "game", position(4242, :grounds, moves: opening[..1]))
  tab.tap("All")
  scroll_to_end(tab)
  tab.tap("Launch 12 queens at the Flowerbed")
  if not is_still {
    wait(2500ms)
    expect tab.texts(css(".count dd"))[0] == "49"
    expect is_in_window(tab.bounding_box(css("canvas")), width, height)
    wait(9s)
  }

  expect tab.is_visible("It’s Flying Ant Day!") and tab.is_visible("Next morning")
  expect_report_in_view(tab, width, height)
}

type FilmEnding = watched | skipped | reduced_motion

// The sizes are on each side of where the layout changes. In the second flight, nobody flies.
test "from 667 by 375 up, a flight and then its report come into view, wherever you've scrolled" {
  set_time_limit(120s)
  (width, height) = each(
    (667, 375),
    (760, 499),
    (667, 500),
    (959, 620),
    (768, 1024),
    (960, 375),
    (1366, 375),
    (1280, 560),
    (1024, 650),
  )
  tab = open_game(position(4242, :grounds), has_touch: true)
  tab.resize(width, height)
  for (save, ending) in [
    (position(818032, :grounds, quiet_days: 1, moves: opening[..1]), FilmEnding.skipped),
    (position(116, :grounds, moves: opening + [:sleep, :scout(3)]), FilmEnding.watched),
    (position(4242, :grounds, moves: opening[..1]), FilmEnding.reduced_motion),
    (position(306, :one_lawn, quiet_days: 1, moves: [:scout(0)]), FilmEnding.reduced_motion),
  ] {
    tab.set_reduced_motion(ending == :reduced_motion)
    tab.store(:local, "game", save)
    tab.press("a")
    scroll_to_end(tab)
    tab.press("l")
    if ending != :reduced_motion {
      expect tab.is_visible("Skip ahead")
      expect is_in_window(tab.bounding_box(css("canvas")), width, height)
    }

    if ending == :watched { wait(2s) }
    if ending == :skipped { tab.tap("Skip ahead") }
    expect_report_in_view(tab, width, height)
  }
}

test "a morning still fits with the notice of a damaged save" {
  set_time_limit(120s)
  tab = open_game(position(4242, :grounds), has_touch: true)
  tab.store(:local, "game", "cut short")
  tab.reload()
  for (width, height) in [(360, 640), (375, 667), (360, 780), (480, 640), (768, 1024)] {
    tab.resize(width, height)
    expect is_in_window(tab.bounding_box(css(".damage")), width, height)
    expect_morning_in_view(tab, width, height)
  }

  for width in [1024, 1100, 1366] {
    tab.resize(width, 650)
    expect shows_in_panel(tab, "Send 3 scouts", width, 650)
    expect_no_button_covered(tab)
  }
}
