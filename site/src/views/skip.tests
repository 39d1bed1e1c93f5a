// "Skip to the map", mostly in week 116. After the opening your hand is empty, and sitting out the
// week loses to Kerb, while three scouts each morning win.
import test_tabs { BoundingBox, BrowserTab, css, wait }
import ../driver { open_phone, opening, quiet_week, step }
import ../game { Move }

with test_tabs

const to_tuesday_evening: List<Move> = [:scout_at(3, :lawn), :launch_at(0, :lawn)]

fn tuesday(moves: [Move] = []) -> Text {
  quiet_week(116, 0, opening + [:sleep] + moves, layout: :three_grounds)
}

fn open_on_phone(save: Str) -> BrowserTab {
  tab = open_phone()
  tab.resize(390, 844)
  tab.store(:local, "game", save)
  tab
}

// Taps whatever is now where that box was.
fn tap_at(tab: BrowserTab, box: BoundingBox, right_of_middle: F64 = 0.0) {
  page = tab.bounding_box(css("html"))
  x = box.x + box.width / 2.0 + right_of_middle
  tab.finger_down(css("html"), x - page.x, box.y + box.height / 2.0 - page.y)
  tab.finger_up()
}

fn decline_any_question(tab: BrowserTab) {
  if tab.is_visible("Keep playing") { tab.tap("Keep playing") }
  expect tab.count(css("dialog")) == 0
}

fn winners_and_points(tab: BrowserTab) -> Text {
  tab.texts(css(".panel h2, .ledger tbody tr:nth-child(-n+2) > :is(:first-child, :last-child)"))
    .join(" ")
}

test "a second tap on the scouts doesn't end the week" {
  set_time_limit(120s)
  tab = open_on_phone(tuesday())
  button = tab.bounding_box("Send 3 scouts")
  tap_at(tab, button)
  wait(each(200ms, 600ms, 1s))
  tap_at(tab, button, right_of_middle: -30.0)
  expect tab.stored(:local, "game") == tuesday([:scout_at(3, :lawn)])
  decline_any_question(tab)
  expect tab.is_visible("Tuesday morning") and tab.texts(css(".plaques .scouts"))[0] == "3 scouts"
}

test "a late tap on Skip ahead doesn't end the week" {
  set_time_limit(120s)
  tab = open_on_phone(tuesday([:scout_at(3, :lawn)]))
  tab.tap("Stay home today")
  button = tab.bounding_box("Skip ahead")
  wait(2s)
  tap_at(tab, button)
  expect tab.stored(:local, "game") == tuesday(to_tuesday_evening)
  decline_any_question(tab)
  expect tab.is_visible("Rain, and nobody flew")
}

test "with an empty hand, scouts alone can win the week" {
  set_time_limit(120s)
  tab = open_on_phone(tuesday(to_tuesday_evening))
  while tab.is_visible("Next morning") {
    step(tab, "Next morning")
    tab.click(css(".lawn"))
    for button in ["Send 3 scouts", "Stay home today"] { step(tab, button) }
  }

  step(tab, "See the map")
  expect winners_and_points(tab) == "The garden is yours! You 18 Kerb 15"
}
