import test_tabs { BrowserTab, css, open_tab, wait }
import ../driver { day_button, open_game, skip_to_map, step }
import ../positions { opening, position }

with test_tabs

fn heading(tab: BrowserTab) -> Text { tab.texts(css("dialog :is(h2, .summary)")).join(": ") }

fn lines(tab: BrowserTab) -> List<Text> { driver.rows(tab, ".day-page") }

test "a flown day's page tells what each colony knew and did" {
  tab = open_game(position(4242, :grounds, moves: opening + [:sleep]))
  tab.click(day_button(0))
  expect heading(tab) == "Monday: Fine, with 5 gulls."
  expect lines(tab) == [
    "You 90% 3 scouts marked Flowerbed 12 flew to Flowerbed 3 eaten, 0 stranded 9 nests, 27 points",
    "Kerb 90% 2 scouts marked Patio 11 flew to Patio 3 eaten, 4 stranded 4 nests, 16 points",
    "Compost 90% 2 scouts marked Patio 12 flew to Patio 4 eaten, 4 stranded 4 nests, 16 points",
    "Rockery 70% 1 scout marked Flowerbed caught bluffing "
      + "5 flew to Lawn 2 eaten, 0 stranded 3 nests, 6 points",
    "Drain 70% 1 scout marked Flowerbed caught bluffing "
      + "9 flew to Lawn 3 eaten, 0 stranded 6 nests, 12 points",
    "Sundial 30% 0 scouts stayed home",
  ]
  expect tab.is_disabled("Day before") and tab.is_enabled("Day after")
  tab.click("Close")
  expect tab.count(css("dialog")) == 0
}

test "stepping back gives each day's own points and bluffs, and not the week's" {
  tab = open_game(position(2232, :grounds, quiet_days: 5))
  expect tab.texts(css(".plaques .points"))[1] == "20 points"
  tab.click(day_button(4))
  expect heading(tab) == "Friday: Rain, with 4 gulls."
  expect lines(tab) == [
    "You 30% 0 scouts stayed home",
    "Kerb 50% 2 scouts marked Lawn 2 flew to Lawn 0 eaten, 2 stranded 0 nests, 0 points",
    "Compost 10% 0 scouts stayed home",
    "Rockery 30% 1 scout marked Lawn caught bluffing stayed home",
    "Drain 10% 3 scouts marked Lawn caught bluffing stayed home",
    "Sundial 30% 1 scout marked Lawn caught bluffing stayed home",
  ]

  tab.click("Day before")
  expect heading(tab) == "Thursday: Rain, with 4 gulls."
  expect tab.texts(css(".day-page td:nth-child(2) > :first-child"))
    == ["0 scouts", "2 scouts", "2 scouts", "0 scouts", "3 scouts", "0 scouts"]
  expect lines(tab).all(line => line.ends_with("stayed home") and not line.contains("bluff"))

  tab.click("Day before")
  expect heading(tab).starts_with("Wednesday")
  expect lines(tab)[2]
    == "Compost 50% 0 scouts 9 flew to Flowerbed 5 eaten, 0 stranded 4 nests, 12 points"
}

test "looking changes nothing, the game's keys do nothing, and a reload closes the page" {
  set_time_limit(120s)
  tab = open_game(position(2232, :grounds, quiet_days: 2, moves: [:scout_at(2, :patio)]))
  for target in [css(".flowerbed"), "Queen 5"] { tab.click(target) }
  save = tab.stored(:local, "game")
  tab.focus("How to play")
  for key in ["tab", "enter"] { tab.press(key) }
  expect heading(tab) == "Monday: Rain, with 4 gulls."
  expect tab.texts(css(".day-page .hint")) == ["30%", "90%", "10%", "10%", "70%", "10%"]

  for key in ["g", "a", "right", "l", "escape"] { tab.press(key) }
  expect tab.is_enabled("Launch 5 queens at the Flowerbed") and tab.is_focused(day_button(0))
  expect tab.stored(:local, "game") == save

  tab.click(day_button(0))
  tab.reload()
  expect tab.count(css("dialog")) == 0 and tab.is_visible("Wednesday morning")
  expect tab.is_enabled("Stay home today") and tab.stored(:local, "game") == save
}

test "the keys still do nothing once the focused button is disabled, and work again afterward" {
  set_time_limit(120s)
  tab = open_game(position(2232, :grounds, quiet_days: 2, moves: [:scout_at(2, :patio)]))
  tab.resize(360, 640)
  expect tab.bounding_box(day_button(0)).height >= 44.0
  save = tab.stored(:local, "game")
  (day, button) = each((1, "Day before"), (5, "Day after"))
  tab.click(day_button(day))
  tab.press_in(button, "enter")
  wait(1s)
  expect tab.is_disabled(button)
  for key in ["g", "a", "l", "escape"] { tab.press(key) }
  expect tab.is_enabled("Stay home today") and tab.stored(:local, "game") == save
  tab.press("right")
  expect tab.is_enabled("Launch 1 queen at the Patio")
}

test "a day that was certain gives the dealt forecasts, but not until its queens have landed" {
  set_time_limit(120s)
  tab = open_game(position(2232, :grounds, quiet_days: 6))
  expect tab.texts(css(".today .chance")) == ["100% fine"]
  step(tab, "Send 0 scouts")
  tab.click("Stay home today")
  wait(1s)
  tab.click(day_button(6))
  expect heading(tab) == "Sunday: Certainly fine, with 5 gulls. Rivals’ forecasts are still secret."
  expect tab.texts(css(".day-page .hint")) == ["50%"]
  expect lines(tab)[4] == "Drain secret 3 scouts marked Lawn"

  wait(12s)
  expect tab.texts(css(".eyebrow")) == ["Sunday evening"]
  expect heading(tab) == "Sunday: Fine, with 5 gulls."
  expect tab.texts(css(".day-page .hint")) == ["50%", "50%", "90%", "90%", "70%", "50%"]
  expect lines(tab).filter(line => line.contains("bluff")) == [
    "Drain 70% 3 scouts marked Lawn caught bluffing "
      + "3 flew to Patio 2 eaten, 0 stranded 1 nest, 4 points",
  ]
  expect tab.is_disabled("Day after") and tab.is_enabled("Day before")
}

test "at the map, a day that was never reached has only its weather, gulls and forecasts" {
  set_time_limit(120s)
  tab = open_game(position(4242, :grounds, moves: [:scout_at(3, :lawn), :launch(12)]))
  skip_to_map(tab)
  tab.click(day_button(5))
  expect lines(tab)[5]
    == "Sundial 90% 3 scouts marked Lawn 12 flew to Lawn 10 eaten, 0 stranded 2 nests, 4 points"
  tab.click("Day after")
  expect heading(tab) == "Sunday: Fine, with 6 gulls. The week was already over."
  expect lines(tab)
    == ["You 70%", "Kerb 70%", "Compost 90%", "Rockery 90%", "Drain 10%", "Sundial 90%"]
}

test "a week without grounds has no marks, grounds or points" {
  tab = open_game(position(145, :one_lawn, quiet_days: 5, moves: [:scout(0), :launch(12), :sleep]))
  tab.click(day_button(5))
  expect heading(tab) == "Saturday: Fine, with 5 gulls."
  expect lines(tab) == [
    "You 30% 0 scouts 12 flew 3 eaten, 0 stranded 9 nests",
    "Kerb 10% 0 scouts 6 flew 2 eaten, 0 stranded 4 nests",
    "Compost 50% 2 scouts 12 flew 3 eaten, 0 stranded 9 nests",
    "Rockery 50% 2 scouts 6 flew 2 eaten, 0 stranded 4 nests",
    "Drain 90% 3 scouts 12 flew 3 eaten, 0 stranded 9 nests",
    "Sundial 30% 1 scout 6 flew 2 eaten, 0 stranded 4 nests",
  ]
}

const secret_rivals: List<Text> = [
  "Kerb secret", "Compost secret", "Rockery secret", "Drain secret", "Sundial secret",
]

test "a day that hasn't been flown keeps its weather and the rivals' forecasts secret" {
  tab = open_game(position(4242, :grounds))
  tab.click(day_button(0))
  expect heading(tab)
    == "Monday: Weather unknown, with 5 gulls. Rivals’ forecasts are still secret."
  expect lines(tab)[0] == "You 90%" and lines(tab)[1..] == secret_rivals
  tab.click("Day after")
  expect heading(tab).starts_with("Tuesday: Weather unknown, with 7 gulls.")
  expect lines(tab)[0] == "You 70%" and lines(tab)[1..] == secret_rivals
}

test "a day of certain rain says so, beside the forecast that you were dealt" {
  tab = open_game(position(194, :one_lawn, quiet_days: 4))
  tab.click(day_button(4))
  expect heading(tab).starts_with("Friday: Certain rain,") and lines(tab)[0] == "You 50%"
}

test "an open page follows another tab's moves, and gives away nothing of its new week" {
  set_time_limit(120s)
  tab = open_game(position(4242, :grounds, moves: opening[..1]))
  tab.click(day_button(0))
  other = open_tab("/")
  other.click("Stay home today")
  wait(1s)
  expect heading(tab) == "Monday: Fine, with 5 gulls."
  tab.store(:local, "game", position(2232, :grounds))
  expect heading(tab).starts_with("Monday: Weather unknown") and lines(tab)[1..] == secret_rivals
}

test "Drain sends three scouts when it expects rain, but none once it has no queens" {
  tab = open_game(position(2, :grounds, quiet_days: 5))
  expect tab.is_visible("Saturday morning")
  tab.click(day_button(1))
  expect lines(tab)[4].starts_with("Drain 10% 3 scouts")
  tab.click("Day after")
  expect lines(tab)[4].contains("12 flew to Patio")
  expect lines(tab)[4].ends_with(" 8 nests, 32 points")
  for _ in 0..2 { tab.click("Day after") }
  expect lines(tab)[4] == "Drain 30% 0 scouts stayed home"
}
