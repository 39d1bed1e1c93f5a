import test_tabs { css }
import ../driver { open_game, rows }
import ../helpers { Plans, finished_game }
import ../positions { position, week_306 }

with test_tabs

test "the rules explain the grounds, and each rival's temper, on a phone too" {
  tab = open_game(position(4242, :grounds))
  for button in ["How to play", "Keys"] { tab.click(button) }
  expect tab.is_visible("Change ground")
  tab.resize(360, 640)
  expect tab.has_text(css(".goal"), "most points")
  expect tab.has_text(css(".rules"), "The Flowerbed has 12 sites, at 3 points a nest.")
  expect tab.has_text(css(".rules"), "Kerb, Compost and Sundial fly where they marked.")
  rivals = tab.texts(css(".rivals li"))
  expect rivals.size == 5
    and rivals[3].ends_with("A known liar. It sends three scouts whenever it expects rain.")
}

test "the rules of a week without grounds leave them out" {
  tab = open_game(week_306(:monday))
  for button in ["How to play", "Keys"] { tab.click(button) }
  expect tab.has_text(css("dialog"), "The lawn has 40")
  expect not tab.has_text(css("dialog"), "ground") and not tab.has_text(css("dialog"), "point")
}

test "the rules say how to look up a day" {
  tab = open_game(week_306(:monday))
  tab.click("How to play")
  expect tab.has_text(css(".rules"), "Click or tap a day in the row of days to open its page.")
}

test "the rules say that Rockery can fly all twelve, as it does in week 818032" {
  set_time_limit(120s)
  report = open_game(position(818032, :grounds, quiet_days: 1, moves: [
    :scout_at(3, :flowerbed), :launch(0),
  ]))
  flights = rows(report, ".ledger")
  expect flights.any(it => it.starts_with("Rockery Lawn 12 ") and it.ends_with(" 16"))
  expect flights.any(it => it.starts_with("Drain Flowerbed 6 ") and it.ends_with(" 12"))

  tab = if each(true, false) { report } else { open_game(week_306(:monday)) }
  tab.click("How to play")
  expect tab.texts(css(".rivals li"))[2].ends_with(
    "Hedges its bets. On average it risks the fewest queens at a time, "
      + "but a promising day can bring out all twelve."
  )
}

test "what the rules say of the size of a rival's launches is true of 300 weeks" {
  set_time_limit(120s)
  layout = each(Layout.all)
  games = List.filled_by(300, i => finished_game(i + 1, Plans { days: [(i % 4, 0); 7], layout }))

  // On Sunday everyone launches all that they have, so it's left out.
  flights = games.flat_map(game => game.diary[..min(6, game.diary.size)].map(it => it.flight))
  rivals = Colony.all[1..]
  launches =
    rivals.map(rival => flights.map(it => Int(it.launched[rival.seat()])).filter(it => it > 0))
  averages = launches.map(sizes => F64(sizes.sum()) / F64(sizes.size))
  for i, rival in rivals {
    expect habits(rival).contains("fewest") == averages.all(other => averages[i] <= other)
    if habits(rival).contains("all twelve") { expect launches[i].has(12) }
  }
}
