// "Skip to the map", mostly in week 116. After the opening your hand is empty, and sitting out the
// week loses to Kerb, while three scouts each morning win.
import test_tabs { BoundingBox, BrowserTab, css, open_tab, wait }
import ../driver { open_game, scroll_to_end, skip_to_map, step }
import ../positions { opening, position }
import ../saved_move { SavedMove }

with test_tabs

const to_tuesday_evening: List<SavedMove> = [:scout_at(3, :lawn), :launch_at(0, :lawn)]

fn tuesday(moves: [SavedMove] = []) -> Text {
  position(116, :grounds, moves: opening + [:sleep] + moves)
}

// Taps whatever is now where that box was.
fn tap_at(tab: BrowserTab, box: BoundingBox, right_of_middle: F64 = 0.0) {
  top = css(if tab.count(css("dialog")) > 0 { "dialog" } else { "html" })
  corner = tab.bounding_box(top)
  x = box.x + box.width / 2.0 + right_of_middle
  tab.finger_down(top, x - corner.x, box.y + box.height / 2.0 - corner.y)
  tab.finger_up()
}

fn decline_any_question(tab: BrowserTab) {
  if tab.is_visible("Keep playing") { tab.tap("Keep playing") }
  expect tab.count(css("dialog")) == 0
}

fn winners_and_points(tab: BrowserTab) -> Text {
  tab.texts(css(".panel h2, .ledger tbody tr:nth-child(-n+2) > :is(:first-child, :last-child)"))
    .join(" ")
}

test "a second tap on the scouts doesn't end the week" {
  set_time_limit(120s)
  tab = open_game(tuesday(), has_touch: true)
  tab.resize(390, 844)
  button = tab.bounding_box("Send 3 scouts")
  tap_at(tab, button)
  wait(each(200ms, 600ms, 1s))
  tap_at(tab, button, right_of_middle: -30.0)
  expect tab.stored(:local, "game") == tuesday([:scout_at(3, :lawn)])
  decline_any_question(tab)
  expect tab.is_visible("Tuesday morning") and tab.texts(css(".plaques .scouts"))[0] == "3 scouts"
}

test "a late tap on Skip ahead doesn't end the week" {
  set_time_limit(120s)
  tab = open_game(tuesday([:scout_at(3, :lawn)]), has_touch: true)
  tab.resize(390, 844)
  tab.tap("Stay home today")
  button = tab.bounding_box("Skip ahead")
  wait(2s)
  tap_at(tab, button)
  expect tab.stored(:local, "game") == tuesday(to_tuesday_evening)
  decline_any_question(tab)
  expect tab.is_visible("Rain, and nobody flew")
}

test "with an empty hand, scouts alone can win the week" {
  set_time_limit(120s)
  tab = open_game(tuesday(to_tuesday_evening), has_touch: true)
  tab.resize(390, 844)
  while tab.is_visible("Next morning") {
    step(tab, "Next morning")
    tab.click(css(".lawn"))
    for button in ["Send 3 scouts", "Stay home today"] { step(tab, button) }
  }

  step(tab, "See the map")
  expect winners_and_points(tab) == "The garden is yours! You 18 Kerb 15"
}

test "skipping asks first, and only a yes ends the week" {
  set_time_limit(120s)
  tab = open_game(tuesday(to_tuesday_evening), has_touch: true)
  tab.resize(390, 844)
  button = tab.bounding_box("Skip to the map")
  for _ in 0..2 { tap_at(tab, button) }
  expect tab.is_visible("End week 116 now?") and tab.is_visible("No more scouts will go out.")
  for key in ["n", "escape"] { tab.press(key) }
  expect tab.is_visible("Tuesday evening") and tab.count(css("dialog")) == 0
  expect tab.stored(:local, "game") == tuesday(to_tuesday_evening)

  skip_to_map(tab)
  expect winners_and_points(tab) == "Kerb takes the garden Kerb 24 You 18"
  expect tab.texts(css(".record")) == ["Weeks won or shared: 0 of 1"]
}

// Each step of a day with an empty hand, with grounds and without, and then a long report.
fn skippable() -> List<Text> {
  [
    tuesday(),
    tuesday([:scout(3)]),
    tuesday(to_tuesday_evening),
    position(306, :one_lawn, moves: [:scout(0), :launch(12), :sleep]),
    position(306, :one_lawn, moves: [:scout(0), :launch(12), :sleep, :scout(0)]),
    position(306, :one_lawn, moves: [:scout(0), :launch(12), :sleep, :scout(0), :launch(0)]),
    position(4242, :grounds, moves: opening),
  ]
}

test "on any screen, neither the game's keys nor declining the question change anything" {
  set_time_limit(120s)
  tab = open_game(tuesday())
  is_clicked_outside = each(false, true)
  for save in skippable() {
    tab.store(:local, "game", save)
    before = tab.screen()
    button = tab.bounding_box("Skip to the map")
    tab.click("Skip to the map")
    if is_clicked_outside { tap_at(tab, button) }
    for key in ["g", "3", "l", "n"] { tab.press(key) }
    if is_clicked_outside { tab.press("escape") } else { tab.click("Keep playing") }
    expect tab.screen() == before and tab.stored(:local, "game") == save
  }
}

test "the game's keys do nothing wherever Tab takes the focus from the question" {
  tab = open_game(tuesday(to_tuesday_evening))
  tab.click("Skip to the map")
  for _ in 0..4 {
    for key in ["tab", "n"] { tab.press(key) }
  }

  expect tab.is_visible("Skip the rest")
  expect tab.stored(:local, "game") == tuesday(to_tuesday_evening)
}

test "pressing Enter twice doesn't accept the question" {
  tab = open_game(tuesday())
  tab.press_in("Skip to the map", "enter")
  expect tab.is_focused("Keep playing")
  tab.press("enter")
  expect tab.stored(:local, "game") == tuesday()
}

// Scrolling to the end brings the button as high as it can go.
test "in any window, the answer is well clear of the button that asks, so a double tap misses it" {
  set_time_limit(120s)
  tab = open_game(tuesday(), has_touch: true)
  (width, height) =
    each((320, 256), (360, 640), (667, 375), (768, 1024), (960, 375), (1024, 650), (1920, 1080))
  tab.resize(width, height)
  for save in skippable() {
    tab.store(:local, "game", save)

    // A phone shows one step at a time, and the button is in the second.
    if width < 960 and tab.is_visible("Send 3 scouts") { continue }
    scroll_to_end(tab)
    button = tab.bounding_box("Skip to the map")
    tab.double_click("Skip to the map")
    (answer, question) = (tab.bounding_box("Skip the rest"), tab.bounding_box(css("dialog")))
    needs_scroll = answer.y >= question.y + question.height
    is_clear =
      answer.y + answer.height + 30.0 <= button.y or answer.x + answer.width + 30.0 <= button.x
    expect if needs_scroll { height < 300 } else { is_clear }
    expect tab.stored(:local, "game") == save
    tab.click("Keep playing")
  }
}

test "the question goes when another tab moves or starts a new week" {
  set_time_limit(120s)
  tab = open_game(tuesday(to_tuesday_evening))
  other = open_tab("/")
  other.set_frame_rate(4)
  tab.click("Skip to the map")
  is_new_week = each(false, true)
  if is_new_week { other.click("New week") }
  step(other, if is_new_week { "Abandon it" } else { "Next morning" })
  for it in [tab, other] {
    expect it.is_visible(if is_new_week { "Monday morning" } else { "Wednesday morning" })
    expect it.count(css(".queen")) == if is_new_week { 12 } else { 0 }
    expect it.count(css("dialog")) == 0
  }

  expect (tab.stored(:local, "game") else "").contains(`"record":{"played":0,"won":0}`)
}

test "a yes skips nothing if another tab has moved unheard since the question" {
  tab = open_game(tuesday(to_tuesday_evening))
  tab.click("Skip to the map")
  wednesday = tuesday(to_tuesday_evening + [:sleep])
  tab.store(:local, "game", wednesday, is_heard: false)
  step(tab, "Skip the rest")
  expect tab.is_visible("Wednesday morning") and tab.stored(:local, "game") == wednesday
}
