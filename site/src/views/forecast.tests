import json
import test_tabs { BrowserTab, css, role, wait }
import ../driver { open_game, step }
import ../positions { position }
import ../save { Save }
import ../saved_move { SavedMove }
import ../week { deal }

with test_tabs

// What the row of days gives for those that haven't been flown.
fn chances(tab: BrowserTab) -> List<Text> { tab.texts(css(".forecast li:not(.flown) .chance")) }

// Week 194 is fine from Monday to Thursday.
test "the days left show 0% from the report of the fourth fine day, and not before" {
  set_time_limit(120s)
  tab = open_game(position(194, :one_lawn, quiet_days: 3))
  dealt: List<Text> = ["70% fine", "50% fine", "10% fine", "30% fine"]
  expect chances(tab) == dealt
  step(tab, "Send 0 scouts")
  tab.click("Stay home today")
  wait(3s)
  expect tab.is_visible("Up they go!") and chances(tab) == dealt
  tab.click("Skip ahead")
  expect tab.is_visible("Thursday evening") and chances(tab) == ["0% fine"; 3]
  expect tab.count(role(:img, "Certain rain")) == 3
  expect tab.texts(css(".forecast .detail"))[3..].map(it => it.ends_with("gulls"))
    == [false, true, true, true]
}

test "a morning of certain rain says why, and warns of stranding in place of the odds" {
  set_time_limit(120s)
  tab = open_game(position(194, :one_lawn, quiet_days: 4))
  expect tab.has_text(
    css(".conditions"),
    "Rain is certain, as four days have been fine and no week has more.",
  )
  expect not tab.has_text(css(".panel"), "%")
  step(tab, "Send 0 scouts")
  expect tab.is_visible("The rain will strand every queen you launch.")
  expect not tab.has_text(css(".panel"), "nests")

  tab.click("Queen 2")
  step(tab, "Launch 2 queens")
  expect tab.is_visible("The rain stranded your 2 queens.")
}

test "what everyone knew is what they were dealt, even on a day that was certain" {
  tab = open_game(position(194, :one_lawn, quiet_days: 7))
  tab.click("See what everyone knew")
  expect tab.texts(css(".reveal .hint"))[..7] == ["10%", "70%", "30%", "70%", "50%", "10%", "30%"]
}

// Week 145 goes wet, fine, wet, wet, wet.
test "the days left show 100% after the fourth wet day, and the week ends as it always did" {
  set_time_limit(120s)
  tab = open_game(position(145, :one_lawn, quiet_days: 4))
  expect chances(tab) == ["30% fine", "30% fine", "70% fine"]
  for button in ["Send 0 scouts", "Stay home today", "Next morning"] { step(tab, button) }
  expect chances(tab) == ["100% fine"; 2] and tab.count(role(:img, "Certainly fine")) == 2
  expect tab.has_text(
    css(".conditions"),
    "It’s certain to be fine, as four days have been wet and no week has more.",
  )

  step(tab, "Send 0 scouts")
  expect tab.count(css(".odds dd")) == 3 and not tab.has_text(css(".panel"), "strand")
  for button in ["All", "Launch 12 queens", "Skip to the map", "Skip the rest"] {
    step(tab, button)
  }

  expect tab.texts(css(".plaques .nests"))
    == ["9 nests", "4 nests", "9 nests", "4 nests", "9 nests", "4 nests"]
}

test "four wet days in a row make the rest certain, even after a reload" {
  tab = open_game(position(160, :one_lawn, quiet_days: 4))
  expect chances(tab) == ["100% fine"; 3]
  tab.reload()
  expect chances(tab) == ["100% fine"; 3]
}

test "three fine days and three wet leave Sunday open" {
  set_time_limit(120s)
  (week, chance, weather) = each((1, "90% fine", "Fine"), (2, "70% fine", "Rain"))
  tab = open_game(position(week, :one_lawn, quiet_days: 6))
  expect chances(tab) == [chance] and not tab.has_text(css(".panel"), "certain")
  for button in ["Send 0 scouts", "Stay home today"] { step(tab, button) }
  expect tab.texts(css(".flown .chance"))[6] == weather
}

test "the rules say when the weather is certain" {
  tab = open_game(position(1, :one_lawn))
  tab.click("How to play")
  expect tab.has_text(css(".rules"), "once four have been fine the rest are certain rain")
}

// Goes through every week that could be dealt, with a bit set for each fine day, and keeps those
// that begin with the flown days. A day is certain if they all agree about it.
fn true_chance(game: Game, day: Int, dealt: Int) -> Int {
  weeks = List.filled_by(128, bits => List.filled_by(7, i => (bits >> i) & 1 == 1))
  flown = game.diary.map(entry => entry.flight.sky.weather == :fine)
  possible = weeks.filter(week => 3 <= week.count(it => it) <= 4 and week.starts_with(flown))
  if possible.all(week => week[day]) { return 100 }
  if possible.any(week => week[day]) { dealt } else { 0 }
}

fn expect_true_chances(tab: BrowserTab, game: Game, week: Int) {
  percents = List.filled_by(7, day => {
    true_chance(game, day, deal(week).days[day].hints[0].percent_fine)
  })

  expect chances(tab) == percents[game.diary.size..].map(percent => "{percent}% fine")
  if game.phase is :evening | :over { return }

  (today, panel) = (percents[game.today], tab.texts(css(".panel"))[0])
  expect panel.contains("Rain is certain") == (today == 0)
  expect panel.contains("certain to be fine") == (today == 100)
  expect panel.contains("%") == (0 < today < 100)
  expect panel.contains("nests") == (game.phase == :launching and today > 0)
  expect panel.contains("strand") == (game.phase == :launching and today == 0)
}

test "on every screen, a day is called certain just when the flown days leave it no choice" {
  set_time_limit(120s)
  tab = open_game(position(1, :one_lawn))
  var seen = Set<(Int, Int, Text)>()
  for week in 1..=200 {
    var save = Save(week)
    for _ in 0..7 {
      for move in [SavedMove.scout(0), :launch(0), :sleep] {
        if not save.add(move) { continue }
        game = save.replay()
        fine = game.diary.count(entry => entry.flight.sky.weather == :fine)
        situation = (fine, game.diary.size - fine, Text(game.phase.name))
        if seen.has(situation) { continue }
        seen.add(situation)
        tab.store(:local, "game", json.encode(save))
        expect_true_chances(tab, game, week)
      }
    }
  }

  // Those weeks reach the launch with every tally of fine and wet days that there can be.
  expect seen.count(situation => situation.2 == "launching") == 22
}
