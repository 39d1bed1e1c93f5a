import test_tabs { BrowserTab, css }
import ../driver { open_game, step }
import ../positions { opening, position, week_306 }
import ../saved_move { SavedMove }

with test_tabs

// This Monday of week 4242 fills the Patio.
const monday: List<SavedMove> = opening + [:sleep]

fn chosen(tab: BrowserTab) -> Text {
  tab.texts(css(".ground[aria-pressed=true] .name")).join(", ")
}

fn marks(tab: BrowserTab) -> List<Text> {
  [1, 2, 3].map(i => tab.texts(css(".ground:nth-child({i}) .marks b")).join(", "))
}

test "a morning gives each ground's worth and room, and then who marked it, even after a reload" {
  set_time_limit(120s)
  tab = open_game(position(4242, :grounds))
  expect tab.texts(css(".ground .name")) == ["Lawn", "Flowerbed", "Patio"]
  expect tab.texts(css(".facts")) == ["2 points, 20 free", "3 points, 12 free", "4 points, 8 free"]
  expect chosen(tab) == "Lawn" and marks(tab) == ["", "", ""]

  tab.click(css(".flowerbed"))
  expect tab.is_visible("1. Send scouts to the Flowerbed")
  step(tab, "Send 3 scouts")
  for _ in 0..2 {
    expect chosen(tab) == "Flowerbed" and marks(tab) == ["", "You, Rockery, Drain", "Kerb, Compost"]
    tab.reload()
  }

  for button in ["All", "Launch 12 queens at the Flowerbed", "Next morning"] { step(tab, button) }
  expect tab.texts(css(".facts")) == ["2 points, 11 free", "3 points, 3 free", "4 points, full"]
  expect chosen(tab) == "Lawn" and marks(tab) == ["", "", ""]
}

test "your choice carries over, and marks nothing, if you send no scouts" {
  tab = open_game(position(4242, :grounds))
  for key in ["g", "g", "0"] { tab.press(key) }
  tab.reload()
  expect chosen(tab) == "Patio" and marks(tab) == ["", "Rockery, Drain", "Kerb, Compost"]
}

fn three_presses(tab: BrowserTab) -> List<Text> {
  List.filled_by(3, _ => {
    tab.press("g")
    chosen(tab)
  })
}

test "a key goes round the grounds, and a full one can't be chosen by key or by click" {
  set_time_limit(120s)
  expect three_presses(open_game(position(4242, :grounds))) == ["Flowerbed", "Patio", "Lawn"]

  tuesday = open_game(position(4242, :grounds, moves: monday))
  expect tuesday.texts(css(".ground:disabled .name")) == ["Patio"]
  expect three_presses(tuesday) == ["Flowerbed", "Lawn", "Flowerbed"]

  crowded = open_game(position(1410, :grounds, moves: [
    :scout_at(3, :flowerbed), :launch_at(12, :lawn), :sleep,
  ]))
  expect crowded.texts(css(".ground:disabled .name")) == ["Flowerbed", "Patio"]
  expect three_presses(crowded) == ["Lawn", "Lawn", "Lawn"]
}

test "the odds and the launch button follow the ground, and the cards stay picked up" {
  tab = open_game(position(4242, :grounds, moves: opening[..1]))
  tab.click("All")
  expect tab.texts(css(".odds dt")) == ["alone", "with 30 others", "with 60 others"]
  for (ground, odds) in [
    ("Lawn", "0.0 points, 15.4 points, 15.0 points"),
    ("Flowerbed", "0.0 points, 19.6 points, 13.5 points"),
    ("Patio", "0.0 points, 17.5 points, 12.0 points"),
  ] {
    tab.click(css(".{ground.lower_ascii()}"))
    expect tab.texts(css(".odds dd")).join(", ") == odds
      and tab.is_visible("Launch 12 queens at the {ground}")
  }
}

// Your 12 queens share the Patio's last 3 sites with a third of 12 others, or a third of 25.
test "the odds allow for the sites that are already taken on your ground" {
  tab = open_game(position(2232, :grounds, quiet_days: 3, moves: [:scout_at(0, :patio)]))
  expect tab.texts(css(".odds dd")) == ["0.0 points", "9.0 points", "7.1 points"]
}

test "a tab drops its choice of ground when another moves, whether or not it hears at once" {
  set_time_limit(120s)
  is_heard = each(true, false)
  tab = open_game(position(4242, :grounds))
  tab.click(css(".patio"))
  tab.store(:local, "game", position(4242, :grounds, moves: monday), is_heard: is_heard)
  if not is_heard { step(tab, "Send 1 scout") }
  expect tab.is_visible("Tuesday morning") and chosen(tab) == "Lawn"
}

test "a week without grounds has none to choose, and saves its moves as it always did" {
  tab = open_game(week_306(:monday))
  for key in ["g", "2"] { tab.press(key) }
  expect tab.count(css(".ground")) == 0
  expect (tab.stored(:local, "game") else "").contains(`"moves":[{"scout":2}]`)
}

test "a reload drops the ground and the cards that you'd picked since your scouts went out" {
  tab = open_game(position(4242, :grounds, moves: opening[..1]))
  for target in [css(".patio"), "Queen 5"] { tab.click(target) }
  expect tab.is_visible("Launch 5 queens at the Patio")
  tab.reload()
  expect chosen(tab) == "Flowerbed" and tab.is_visible("Stay home today")
}
