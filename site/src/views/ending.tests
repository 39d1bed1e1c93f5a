import test_tabs { BrowserTab, css }
import ../driver { open_game, rows, skip_to_map, step }
import ../positions { before_second_swarm, opening, position, week_306 }
import ../week { deal }

with test_tabs

test "the week ends with the standings, and counts once in your record" {
  set_time_limit(120s)
  tab = open_game(week_306(:wednesday_evening))
  tab.click("See the map")
  expect tab.is_disabled("Play a new week")
  tab.reload()
  expect tab.is_visible("You, Compost and Drain share the garden")
  expect rows(tab, ".ledger") == [
    "You 12 3 1 8", "Compost 12 4 0 8", "Drain 11 3 0 8", "Kerb 9 2 0 7", "Sundial 7 2 0 5",
    "Rockery 10 1 5 4",
  ]
  expect tab.texts(css(".record")) == ["Weeks won or shared: 1 of 1"]

  step(tab, "Play a new week")
  expect tab.is_visible("Monday morning") and tab.count(css(".queen")) == 12
  expect tab.texts(css(".facts")) == ["2 points, 20 free", "3 points, 12 free", "4 points, 8 free"]
  expect (tab.stored(:local, "game") else "").contains(`"record":{"played":1,"won":1}`)
}

test "at the end, every forecast is turned face up" {
  tab = open_game(week_306(:finished))
  tab.click("See what everyone knew")
  expect tab.texts(css(".reveal th"))[..4] == ["Colony", "Mon: rain", "Tue: rain", "Wed: fine"]
  cells = tab.texts(css(".reveal td"))
  expect cells[..5] == ["You", "10% 2 scouts, a bluff", "10%", "90% 2 scouts 12 flew", "90%"]
  expect cells[24] == "Rockery" and cells[25].ends_with("1 scout 4 flew")
  days = deal(306).days
  expect tab.texts(css(".reveal .hint"))
    == [0, 1, 2, 3, 4, 5].flat_map(seat => days.map(day => "{day.hints[seat].percent_fine}%"))
  tab.click("Close")
  expect tab.count(css(".reveal")) == 0
}

test "once your hand is empty, you can skip to the map" {
  set_time_limit(120s)
  tab = open_game(week_306(:monday_evening))
  expect not tab.is_visible("Skip to the map")
  step(tab, "Next morning")
  step(tab, "Send 0 scouts")
  tab.click("All")
  step(tab, "Launch 12 queens")
  skip_to_map(tab)
  expect rows(tab, ".ledger").has("You 12 0 12 0")
  expect tab.texts(css(".record")) == ["Weeks won or shared: 0 of 1"]
}

test "an evening's report is of that day alone, and the standings add up every day" {
  set_time_limit(120s)
  tab = open_game(before_second_swarm())
  tab.click("All")
  step(tab, "Launch 7 queens")
  expect rows(tab, ".ledger") == [
    "You 7 2 1 4", "Kerb 4 2 1 1", "Compost 2 0 1 1", "Rockery 6 2 1 3", "Drain 5 2 1 2",
    "Sundial 12 4 3 5",
  ]

  step(tab, "See the map")
  expect tab.is_visible("Compost takes the garden")
  expect rows(tab, ".ledger") == [
    "Compost 12 3 1 8", "You 12 4 1 7", "Rockery 12 4 1 7", "Drain 12 4 1 7", "Kerb 12 5 1 6",
    "Sundial 12 4 3 5",
  ]
  expect tab.texts(css(".record")) == ["Weeks won or shared: 0 of 1"]
}

test "with grounds, the standings and your record go by points" {
  set_time_limit(120s)
  tab = open_game(position(4242, :grounds, moves: [:scout_at(3, :lawn), :launch_at(12, :lawn)]))
  skip_to_map(tab)
  expect tab.is_visible("Drain takes the garden") and tab.count(css(".flown")) == 6
  expect tab.texts(css(".ledger tbody tr > :is(:first-child, :nth-last-child(-n+2))")).join(" ")
    == "Drain 7 20 You 9 18 Kerb 4 16 Compost 4 16 Rockery 5 15 Sundial 2 4"
  expect tab.texts(css(".record")) == ["Weeks won or shared: 0 of 1"]

  winner = open_game(position(4242, :grounds, moves: opening))
  skip_to_map(winner)
  expect winner.is_visible("The garden is yours!")
  expect winner.texts(css(".record")) == ["Weeks won or shared: 1 of 1"]
}

test "what everyone knew says what each colony marked, and where it flew" {
  tab = open_game(position(2232, :grounds, quiet_days: 7))
  tab.click("See what everyone knew")
  cells = tab.texts(css(".reveal td")).chunks(8).map(row => row.list())
  expect cells[4][7].ends_with("a bluff marked Lawn 3 flew to Patio")
  expect cells[2][3].ends_with("% 9 flew to Flowerbed")
  expect cells[0][1..].all(cell => cell.ends_with("%"))
}

// Each colony in the standings, with its points.
fn scores(tab: BrowserTab) -> Text {
  tab.texts(css(".ledger tbody tr > :is(:first-child, :last-child)")).join(" ")
}

test "nobody wins a week without a nest" {
  tab = open_game(position(35, :grounds, quiet_days: 6, moves: [:scout(0), :launch(0)]))
  step(tab, "See the map")
  expect tab.is_visible("The week is over.") and tab.is_visible("Nobody founded a nest")
  expect rows(tab, ".ledger") == [
    "You 0 0 0 0 0", "Kerb 12 0 12 0 0", "Compost 12 0 12 0 0", "Rockery 12 0 12 0 0",
    "Drain 12 0 12 0 0", "Sundial 12 0 12 0 0",
  ]
  expect tab.texts(css(".record")) == ["Weeks won or shared: 0 of 1"]
}

test "a Monday that fills every site leads to the map, with nothing to skip" {
  tab = open_game(position(249, :grounds, moves: opening))
  expect not tab.is_visible("Skip to the map")
  step(tab, "See the map")
  expect tab.is_visible("Every site is taken.") and tab.is_visible("Kerb takes the garden")
  expect scores(tab) == "Kerb 32 You 24 Drain 18 Compost 16 Sundial 12 Rockery 6"
}

test "a tie on points is shared whatever the nests, and skipped days are saved without a ground" {
  set_time_limit(120s)
  tab = open_game(position(54, :grounds))
  for button in ["Send 3 scouts", "All", "Launch 12 queens at the Lawn"] { step(tab, button) }
  skip_to_map(tab)
  expect tab.is_visible("You and Compost share the garden")
  expect scores(tab).starts_with("You 18 Compost 18 ")
  expect tab.texts(css(".ledger tbody tr > :nth-last-child(2)"))[..2] == ["9", "6"]
  expect tab.texts(css(".record")) == ["Weeks won or shared: 1 of 1"]

  monday = `{"scout_at":[3,"lawn"]},{"launch_at":[12,"lawn"]},"sleep"`
  skipped = `,{"scout":0},{"launch":0},"sleep"`.repeat(6)
  expect (tab.stored(:local, "game") else "").contains(`"moves":[` + monday + skipped + "]")
}
