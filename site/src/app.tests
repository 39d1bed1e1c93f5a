import test_tabs { css, open_tab, wait }
import ./driver { open_game, rows, step }
import ./positions { opening, position, week_306 }

with test_tabs

test "the example in README.md goes as it says" {
  set_time_limit(120s)
  tab = open_tab("/?week=4242&grounds=1")
  tab.set_frame_rate(4)
  expect tab.has_text(css(".conditions"), "90% fine")
  for button in [css(".flowerbed"), "Send 3 scouts", "All", "Launch 12 queens at the Flowerbed"] {
    step(tab, button)
  }

  expect tab.is_visible("Your 12 queens founded 9 nests on the Flowerbed, for 27 points.")
  expect tab.has_text(css(".panel"), "Rockery and Drain were caught bluffing.")
  expect rows(tab, ".ledger") == [
    "You Flowerbed 12 3 0 9 27", "Kerb Patio 11 3 4 4 16", "Compost Patio 12 4 4 4 16",
    "Rockery Lawn 5 2 0 3 6", "Drain Lawn 9 3 0 6 12",
  ]
}

test "the plaques and the row of days keep the score" {
  tab = open_game(week_306(:wednesday_evening))
  expect tab.texts(css(".plaques .queens"))
    == ["0 queens", "3 queens", "0 queens", "2 queens", "1 queen", "5 queens"]
  expect tab.texts(css(".plaques .nests"))
    == ["8 nests", "7 nests", "8 nests", "4 nests", "8 nests", "5 nests"]
  expect tab.texts(css(".plaques .bluffs")).filter(text => text != "") == ["1 bluff", "1 bluff"]
  expect tab.texts(css(".flown .chance")) == ["Rain", "Rain", "Fine"]
  expect tab.texts(css(".flown .detail")) == ["4 flew", "0 flew", "57 flew"]
}

test "a second bluff goes on your plaque" {
  tab = open_game(week_306(:wednesday_scouted))
  step(tab, "Stay home today")
  expect tab.texts(css(".plaques .bluffs"))[0] == "2 bluffs"
}

test "the rules open and close, and keys make no moves behind them" {
  tab = open_game(week_306(:monday))
  tab.click("How to play")
  expect tab.is_visible("Sites are scarce")
  tab.press("3")
  tab.press("escape")
  expect not tab.is_visible("Sites are scarce") and tab.is_enabled("Send 3 scouts")
}

test "each step of the day is narrated" {
  set_time_limit(120s)
  tab = open_game(week_306(:wednesday))
  var heard = tab.texts(css(".narration"))
  step(tab, "Send 2 scouts")
  tab.click("All")
  for button in ["Launch 12 queens", "See the map"] {
    heard.append(tab.texts(css(".narration")))
    step(tab, button)
  }

  expect heard + tab.texts(css(".narration")) == [
    "Wednesday dawns, with 5 gulls on the fence.",
    "Scouts on the pavement: You 2, Kerb 2, Compost 1, Rockery 2, Drain 1, Sundial 2.",
    "15 eaten, 2 stranded, 40 settled. It’s Flying Ant Day!",
    "The map of new nests: You 8, Kerb 7, Compost 8, Rockery 4, Drain 8, Sundial 5. "
      + "You, Compost and Drain share the garden",
  ]
}

test "the marks and the points are narrated too" {
  set_time_limit(120s)
  expect open_game(position(4242, :grounds, moves: opening[..1])).has_text(
    css(".narration"),
    "Sundial 0. You, Rockery and Drain marked the Flowerbed. Kerb and Compost marked the Patio.",
  )
  expect open_game(position(2232, :grounds, quiet_days: 7)).has_text(
    css(".narration"),
    "Points: You 0, Kerb 20, Compost 12, Rockery 13, Drain 19, Sundial 6. Kerb takes the garden",
  )
}

test "the garden is painted, with sky above grass" {
  tab = open_game(week_306(:monday))
  step(tab, "Send 0 scouts")
  box = tab.bounding_box(css("canvas"))
  sky = tab.color_at(css("canvas"), 20.0, 4.0)
  grass = tab.color_at(css("canvas"), 2.0, box.height * 0.75)
  expect sky.b > sky.r and grass.g > grass.r and grass.g > grass.b
}

test "clicking at random never breaks the page" {
  set_time_limit(120s)
  tab = open_game(week_306(:wednesday_scouted))
  for _ in 0..6 {
    tab.run_random_steps(8)
    wait(1s)
  }
}
