// A flight, its report and the map come into view, with their main buttons.
import json
import test_tabs { BrowserTab, css, wait }
import ../driver { open_game, scroll_to_end, skip_to_map }
import ../positions { WeekKind, opening, position }
import ../save { Save }
import ../week { WeekNumber }
import ./measure { expect_no_button_covered, is_in_window, shows_in_panel }

with test_tabs

type FilmEnding = watched | skipped | reduced_motion

fn six_colonies_flown() -> Text { position(818032, :grounds, quiet_days: 1, moves: opening) }

// Every report of a week, and then its map. You launch your whole hand on the day that's given.
fn reports_and_map(week: WeekNumber, kind: WeekKind, day: Int) -> List<Text> {
  var save =
    json.decode<Save>(position(week, kind, quiet_days: day, moves: [:scout(3), :launch(12)]))
  save.finish()
  List
    .filled_by(save.moves.size, i => Save { ..save, moves: save.moves[..=i] })
    .filter(it => it.replay().phase is :evening | :over)
    .map(it => json.encode(it))
}

fn expect_report_in_view(tab: BrowserTab, width: Int, height: Int) {
  (header, button) = (css(".panel header"), css(".panel .primary"))
  expect shows_in_panel(tab, header, width, height) and shows_in_panel(tab, button, width, height)
  expect not tab.bounding_box(header).overlaps(tab.bounding_box(button))
  expect_no_button_covered(tab)
}

test "on a small laptop, a big flight's report shows Next morning, and the rest can be reached" {
  set_time_limit(120s)
  (width, height) = each((1366, 650), (1280, 720), (1024, 690))
  (save, row_count, points) =
    each((position(4242, :grounds, moves: opening), 5, 27), (six_colonies_flown(), 6, 24))
  tab = open_game(save)
  tab.resize(width, height)
  expect tab.has_text(css(".your-day"), "for {points} points")
  expect tab.count(css(".ledger tbody tr")) == row_count

  var unseen = List.filled_by(row_count, i => css(".ledger tbody tr:nth-child({i + 1})"))
  unseen.extend([css(".panel .aside"), "Skip to the map"])
  for _ in 0..8 {
    expect shows_in_panel(tab, "Next morning", width, height)
    button = tab.bounding_box("Next morning")
    unseen.retain(it => {
      not shows_in_panel(tab, it, width, height) or tab.bounding_box(it).overlaps(button)
    })

    tab.scroll_by(css(".panel"), 0.0, 40.0)
  }

  expect unseen == []
}

test "on a small laptop, the map shows Play a new week after you've scrolled down to skip" {
  set_time_limit(120s)
  (width, height) = each((1366, 650), (1280, 720), (1024, 690))
  tab = open_game(position(4242, :grounds, moves: opening))
  tab.resize(width, height)
  skip_to_map(tab)
  expect tab.texts(css(".plaques .points"))[0] == "27 points"
  expect shows_in_panel(tab, "Play a new week", width, height)
}

test "from 1024 by 650 up, every report and map shows its main button, and covers no other" {
  set_time_limit(120s)
  (week, kind, day) = each((818032, WeekKind.grounds, 1), (4242, :grounds, 0), (306, :one_lawn, 2))
  tab = open_game(position(4242, :grounds), has_touch: true)
  for save in reports_and_map(week, kind, day) {
    tab.store(:local, "game", save)
    for (width, height) in [(1024, 650), (1100, 650), (1366, 650), (1280, 720), (1920, 1080)] {
      tab.resize(width, height)
      expect shows_in_panel(tab, css(".panel .primary"), width, height)
      expect_no_button_covered(tab)
    }
  }

  expect tab.is_visible("Play a new week")
}

test "on a phone on its side, you see the flight and then its report" {
  set_time_limit(120s)
  (width, height) = each((844, 390), (667, 375))
  is_still = each(false, true)
  tab = open_game(position(4242, :grounds), has_touch: true)
  tab.set_reduced_motion(is_still)
  tab.resize(width, height)
  tab.store(:local, "game", position(4242, :grounds, moves: opening[..1]))
  tab.tap("All")
  scroll_to_end(tab)
  tab.tap("Launch 12 queens at the Flowerbed")
  if not is_still {
    wait(2500ms)
    expect tab.texts(css(".count dd"))[0] == "49"
    expect is_in_window(tab.bounding_box(css("canvas")), width, height)
    wait(9s)
  }

  expect tab.is_visible("It’s Flying Ant Day!") and tab.is_visible("Next morning")
  expect_report_in_view(tab, width, height)
}

// The sizes are on each side of where the layout changes. In the second flight, nobody flies.
test "from 667 by 375 up, a flight and then its report come into view, wherever you've scrolled" {
  set_time_limit(120s)
  (width, height) = each(
    (667, 375),
    (760, 499),
    (667, 500),
    (959, 620),
    (768, 1024),
    (960, 375),
    (1366, 375),
    (1280, 560),
    (1024, 650),
  )
  tab = open_game(position(4242, :grounds), has_touch: true)
  tab.resize(width, height)
  for (save, ending) in [
    (position(818032, :grounds, quiet_days: 1, moves: opening[..1]), FilmEnding.skipped),
    (position(116, :grounds, moves: opening + [:sleep, :scout(3)]), FilmEnding.watched),
    (position(4242, :grounds, moves: opening[..1]), FilmEnding.reduced_motion),
    (position(306, :one_lawn, quiet_days: 1, moves: [:scout(0)]), FilmEnding.reduced_motion),
  ] {
    tab.set_reduced_motion(ending == :reduced_motion)
    tab.store(:local, "game", save)
    tab.press("a")
    scroll_to_end(tab)
    tab.press("l")
    if ending != :reduced_motion {
      expect tab.is_visible("Skip ahead")
      expect is_in_window(tab.bounding_box(css("canvas")), width, height)
    }

    if ending == :watched { wait(2s) }
    if ending == :skipped { tab.tap("Skip ahead") }
    expect_report_in_view(tab, width, height)
  }
}
