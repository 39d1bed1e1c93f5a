// Steps that the page tests share. Most of them play week 306, which goes like this if you send two
// scouts on Monday, none on Tuesday, and two scouts and all twelve queens on Wednesday. These saves
// have no `draws_line`, so the colonies line up by seat, and the shares can be checked by hand.
//
//               weather  gulls  scouts        launched          eaten         settled
//   Monday      rain     6      2 0 0 1 3 0   0 0 0 4 0 0
//   Tuesday     rain     7      0 2 0 0 3 0
//   Wednesday   fine     5      2 2 1 2 1 2   12 9 12 6 11 7    3 2 4 1 3 2   8 7 8 4 8 5
import json
import test_tabs { BrowserTab, css, open_blank_tab, wait }
import ./game { Move }
import ./grounds { Layout }
import ./save { Save }
import ./week { WeekNumber }

const to_wednesday = `{"scout":2},{"launch":0},"sleep",{"scout":0},{"launch":0},"sleep"`

// How far through the week to start.
pub table Progress  | moves: Text {
  monday            | ""
  monday_evening    | `{"scout":2},{"launch":0}`
  wednesday         | to_wednesday
  wednesday_scouted | to_wednesday + `,{"scout":2}`
  wednesday_evening | to_wednesday + `,{"scout":2},{"launch":12}`
  finished          | to_wednesday + `,{"scout":2},{"launch":12},"sleep"`
}

fn save_of(number: Int, moves: Str) -> Text { "\{\"week\":{number},\"moves\":[{moves}]\}" }

pub fn Progress.save(self) -> Text { save_of(306, @moves) }

pub fn open_at(progress: Progress) -> BrowserTab { open_week(306, progress.moves) }

// In week 22, nests are founded on two days, and the second fills the lawn.
//
//             launched        eaten         stranded      settled
//   Monday    5 8 10 6 7 0    2 3 3 2 2 0                 3 5 7 4 5 0
//   Tuesday   7 4 2 6 5 12    2 2 0 2 2 4   1 1 1 1 1 3   4 1 1 3 2 5
pub fn open_second_swarm() -> BrowserTab {
  open_week(22, `{"scout":3},{"launch":5},"sleep",{"scout":3}`)
}

pub fn open_week(number: Int, moves: Str) -> BrowserTab { open_save(save_of(number, moves)) }

// A week as its link deals it, after you've sent nobody for some days and then made these moves.
pub fn quiet_week(
  number: WeekNumber,
  days: Int,
  moves: [Move] = [],
  layout: Layout = :one_lawn,
) -> Text {
  var save = Save(number, layout: layout)
  for _ in 0..days { save.moves.extend([:scout(0), :launch(0), :sleep]) }
  save.moves.extend(moves)
  json.encode(save)
}

// Opens such a week with grounds. game.tests tells the stories of weeks 4242, 1410 and 2232.
pub fn open_grounds(number: WeekNumber, days: Int, moves: [Move] = []) -> BrowserTab {
  open_save(quiet_week(number, days, moves, layout: :three_grounds))
}

pub fn open_save(save: Str) -> BrowserTab {
  tab = open_blank_tab()
  tab.set_frame_rate(4)
  tab.store(:local, "game", save)
  tab.visit("/")
  tab
}

// Clicks, and waits for whatever that starts to play out.
pub fn step(tab: BrowserTab, button: Str) {
  tab.click(button)
  wait(1s)
  if tab.is_visible("Skip ahead") { tab.click("Skip ahead") }
}

pub fn skip_to_map(tab: BrowserTab) {
  tab.click("Skip to the map")
  step(tab, "Skip the rest")
}

pub fn scroll_to_end(tab: BrowserTab) {
  for scroller in [".panel", "html"] { tab.scroll_by(css(scroller), 0.0, 2000.0) }
}

// A table's rows, each with a space between its cells.
pub fn rows(tab: BrowserTab, table: Str) -> List<Text> {
  cells = tab.texts(css("{table} tbody :is(td, th)"))
  cells.chunks(tab.count(css("{table} thead th"))).map(row => row.join(" "))
}

// The button for a day in the row, where Monday is 0.
pub fn day_button(day: Int) -> Text { css(".forecast li:nth-child({day + 1}) button") }

// A touch screen gets taller buttons.
pub fn open_phone() -> BrowserTab {
  tab = open_blank_tab()
  tab.add_touch_screen()
  tab.set_frame_rate(4)
  tab.visit("/")
  tab
}

// Three scouts and then all twelve queens to the Flowerbed.
pub const opening: List<Move> = [:scout_at(3, :flowerbed), :launch_at(12, :flowerbed)]
