// Steps that the page's tests share.
import test_tabs { BrowserTab, css, open_blank_tab, wait }

// Opens the page on a save, such as one from positions.tests. A touch screen gets taller buttons.
pub fn open_game(save: Str, has_touch: Bool = false) -> BrowserTab {
  tab = open_blank_tab()
  if has_touch { tab.add_touch_screen() }
  tab.set_frame_rate(4)
  tab.store(:local, "game", save)
  tab.visit("/")
  tab
}

// Clicks, and waits for whatever that starts to play out.
pub fn step(tab: BrowserTab, button: Str) {
  tab.click(button)
  wait(1s)
  if tab.is_visible("Skip ahead") { tab.click("Skip ahead") }
}

pub fn skip_to_map(tab: BrowserTab) {
  tab.click("Skip to the map")
  step(tab, "Skip the rest")
}

pub fn scroll_to_end(tab: BrowserTab) {
  for scroller in [".panel", "html"] { tab.scroll_by(css(scroller), 0.0, 2000.0) }
}

// A table's rows, each with a space between its cells.
pub fn rows(tab: BrowserTab, table: Str) -> List<Text> {
  cells = tab.texts(css("{table} tbody :is(td, th)"))
  cells.chunks(tab.count(css("{table} thead th"))).map(row => row.join(" "))
}

// The button for a day in the row, where Monday is 0.
pub fn day_button(day: Int) -> Text { css(".forecast li:nth-child({day + 1}) button") }
