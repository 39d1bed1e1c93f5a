// Walks the page through whole weeks, and after each move compares its figures with the deal and
// the diary. In any one position two figures can happen to be equal, and hide a mix-up.
import json
import test_tabs { BrowserTab, css }
import ./colonies { Colony }
import ./driver { day_button, open_game, rows }
import ./game { Game }
import ./grounds { Layout }
import ./positions { position }
import ./save { Save }
import ./saved_move { SavedMove }
import ./week { Day, day_names, deal }

with test_tabs

fn expect_plaques(tab: BrowserTab, game: Game) {
  expect tab.texts(css(".plaques .queens"))
    == game.tallies.map(tally => tally.at_home.with_noun("queen", "queens"))
  expect tab.texts(css(".plaques .nests"))
    == game.tallies.map(tally => tally.nests.with_noun("nest", "nests"))
}

fn free_sites(game: Game) -> Int { 40 - game.diary.sum(entry => entry.flight.settled.sum()) }

fn expect_dawn(tab: BrowserTab, game: Game, day: Day) {
  expect tab.texts(css(".panel h2")) == ["{day_names[game.today]} morning"]

  // The only certain morning in these weeks is week 3's Sunday.
  weather = if game.diary.count(entry => entry.flight.sky.weather == :fine) == 4 {
    "Rain is certain, as four days have been fine and no week has more. "
  } else {
    "Your forecast is {day.hints[0].percent_fine}% fine. "
  }

  expect tab.texts(css(".conditions")) == [
    weather
      + "{day.gulls} gulls will eat up to {3 * day.gulls} queens. "
      + "The lawn has {free_sites(game).with_noun("free site", "free sites")}.",
  ]
}

fn expect_scouts_and_odds(tab: BrowserTab, game: Game, day: Day) {
  expect tab.texts(css(".plaques .scouts"))
    == game.scouts.map(it => it.with_noun("scout", "scouts"))
  expect tab.name_of(css(".sent")) == "Send {game.scouts[0].with_noun("scout", "scouts")}"

  (yours, rivals) = (Int(game.tallies[0].at_home), game.tallies[1..].sum(tally => tally.at_home))
  if yours == 0 { return }
  expect tab.texts(css(".odds dd")) == [0, rivals / 2, rivals].map(others => {
    nests = (yours + others - 3 * day.gulls).clamp(0, free_sites(game))
    "{(F64(nests * yours) / F64(yours + others)).to_fixed(1)} nests"
  })
}

fn expect_evening(tab: BrowserTab, game: Game) {
  flight = game.diary[game.today].flight
  expect tab.texts(css(".eyebrow")) == ["{day_names[game.today]} evening"]
  if flight.launched.sum() == 0 { return }
  expect rows(tab, ".ledger")
    == [0, 1, 2, 3, 4, 5].filter(seat => flight.launched[seat] > 0).map(seat => {
      "{Colony.all[seat].title} {flight.launched[seat]} {flight.eaten[seat]} "
        + "{flight.stranded[seat]} {flight.settled[seat]}"
    })
}

fn expect_challenge(tab: BrowserTab, game: Game) {
  tab.click("Challenge a friend")
  nests = game.tallies[0].nests.with_noun("nest", "nests")
  expect (tab.copied() else "").starts_with("I founded {nests} in")
}

test "every figure on the page is the game's own, all through the week" {
  set_time_limit(120s)
  week = each(3, 22)
  tab = open_game(position(week, :by_seat))
  var save = Save(week)
  loop {
    game = save.replay()
    day = deal(week).days[game.today]
    expect_plaques(tab, game)
    move: SavedMove = match game.phase {
      :scouting => {
        expect_dawn(tab, game, day)
        :scout(3 - game.today % 4)
      }
      :launching => {
        expect_scouts_and_odds(tab, game, day)
        :launch(min(game.today + 1, game.tallies[0].at_home))
      }
      :evening => {
        expect_evening(tab, game)
        :sleep
      }
      :over => {
        expect_challenge(tab, game)
        return
      }
    }

    // The page takes this for another tab's move, and shows it without playing it out.
    expect save.add(move)
    tab.store(:local, "game", json.encode(save))
  }
}

// The words and figures in a row of a table, without the words that only label them.
fn figures_in(row: Str) -> List<Text> {
  labels = ["flew", "to", "eaten", "stranded", "nest", "nests", "points"]
  row.replace(",", "").split(' ').list().map(it => Text(it)).filter(word => not labels.has(word))
}

// Each cell of the open day's page, colony by colony.
fn day_cells(tab: BrowserTab) -> List<List<Text>> {
  cells = tab.texts(css(".day-page td"))
  cells.chunks(cells.size / 6).map(row => row.list())
}

test "a day's page agrees with that evening's report, and with what everyone knew" {
  set_time_limit(120s)
  (week, layout) = each((2232, Layout.three_grounds), (3, Layout.one_lawn))
  tab = open_game(position(week, :by_seat))
  var save = Save(week, layout: layout), pages = List<List<List<Text>>>()
  for day in 0..7 {
    expect save.add(:scout(day % 4)) and save.add(:launch(day % 3))
    tab.store(:local, "game", json.encode(save))
    tab.click(day_button(day))
    cells = day_cells(tab)
    tab.click("Close")

    // The report gives the ground before the number that flew, and the page gives it after.
    flown = Colony.all.filter(colony => cells[colony.seat()][2] != "stayed home")
    expect tab.texts(css(".panel tbody td")) == flown.flat_map(colony => {
      var figures = figures_in(cells[colony.seat()][2])
      ground = if layout == :three_grounds { " {figures.remove(1)}" } else { "" }
      figures.insert(0, "{colony.title}{ground}")
      figures
    })

    news = tab.texts(css(".panel .aside")).join("")
    for seat, colony in Colony.all {
      expect cells[seat][1].contains("caught bluffing") == news.contains(colony.title)
    }

    pages.push(cells)
    expect save.add(:sleep)
  }

  tab.store(:local, "game", json.encode(save))
  tab.click("See what everyone knew")
  known = tab.texts(css(".reveal td"))
  tab.click("Close")
  for day, cells in pages {
    tab.click(day_button(day))
    expect day_cells(tab) == cells
    tab.click("Close")
    for seat, row in cells { expect known[8 * seat + 1 + day] == as_revealed(row) }
  }
}

// A colony's row on a day's page, reworded as "See what everyone knew" has it.
fn as_revealed(row: [Text]) -> Text {
  var words = Text(row[0].cut(' ').1 else panic("a forecast follows the name"))
  (scouts, mark) = row[1].replace(" caught bluffing", "").cut_text(" marked ")
  if scouts != "0 scouts" { words.add(" {scouts}") }
  if row[1].contains("bluffing") { words.add(", a bluff") }
  if mark is some(ground) { words.add(" marked {ground}") }
  queens = row[2].split(' ').list()
  if queens[1] == "flew" {
    words.add(" {queens[..if queens[2] == "to" { 4 } else { 2 }].join(" ")}")
  }

  words
}
