import test_tabs { BrowserTab, css, open_tab, wait }
import ./driver { open_game, step }
import ./positions { opening, position, week_306 }

with test_tabs

test "a new week is asked about only while one is under way" {
  set_time_limit(120s)
  tab = open_game(week_306(:monday))
  step(tab, "New week")
  expect not tab.is_visible("Start a new week?") and not tab.is_visible("Week 306")

  step(tab, "Send 1 scout")
  tab.click("All")
  tab.click("New week")
  expect tab.is_visible("Start a new week?")
  tab.click("Keep playing")
  expect tab.is_visible("Launch 12 queens at the Lawn")
  tab.click("New week")
  step(tab, "Abandon it")
  expect tab.is_enabled("Send 1 scout") and tab.count(css(".queen[aria-pressed=true]")) == 0
}

test "a new week can be started in the middle of a flight" {
  tab = open_game(week_306(:wednesday_scouted))
  tab.click("Stay home today")
  wait(1s)
  tab.click("New week")
  step(tab, "Abandon it")
  expect tab.is_enabled("Send 1 scout") and tab.count(css(".flown")) == 0
}

test "a challenge links to the same week" {
  tab = open_game(week_306(:finished))
  tab.click("Challenge a friend")
  message = tab.copied() else ""
  expect message.starts_with("I founded 8 nests") and message.ends_with("/?week=306")
}

test "a friend who follows a challenge gets that week, whatever address it was copied at" {
  set_time_limit(120s)
  tab = open_game(week_306(:finished))
  tab.visit(each("/#_=_", "/?from=chat", "/?from=chat#top"))
  tab.click("Challenge a friend")
  (_, some(link)) = (tab.copied() else "").cut_text("://") else panic("the challenge has a link")
  address = link[link.find('/') else panic("the link has a path")..]
  expect open_tab(address, browser: "friend").texts(css(".masthead small")) == ["Week 306"]
}

test "a link deals its week once, and then leaves the address" {
  set_time_limit(120s)
  tab = open_game(week_306(:finished))
  tab.visit("/?week=77")
  expect tab.is_visible("Week 77") and tab.is_visible("Monday morning")
  wait(1s)
  step(tab, "New week")
  tab.reload()
  expect not tab.is_visible("Week 77")
}

test "a link doesn't wipe out a game without asking" {
  set_time_limit(120s)
  tab = open_game(week_306(:wednesday))
  tab.visit("/?week=306")
  expect tab.is_enabled("Send 1 scout") and tab.count(css("dialog")) == 0
  tab.visit("/?week=77")
  tab.click("Keep playing")
  expect tab.is_visible("Week 306") and tab.is_visible("Wednesday morning")
  tab.visit("/?week=soon")
  expect tab.is_visible("That link doesn’t name a week.") and tab.is_visible("Week 306")
}

test "each way of beginning a week draws its lines by lot, even after a save that didn't" {
  set_time_limit(120s)
  newcomer = open_tab("/", browser: "newcomer")
  expect (newcomer.stored(:local, "game") else "").contains(`"draws_line":true`)

  replayer = open_game(week_306(:finished))
  step(replayer, "Play a new week")
  expect (replayer.stored(:local, "game") else "").contains(`"draws_line":true`)

  friend = open_game(week_306(:finished))
  friend.visit("/?week=77")
  expect (friend.stored(:local, "game") else "").contains(`"draws_line":true`)
}

fn shows_grounds(tab: BrowserTab) -> Bool { tab.count(css(".ground")) == 3 }

test "every new week has grounds" {
  set_time_limit(120s)
  expect shows_grounds(open_tab("/", browser: "newcomer"))
  for button in ["New week", "Play a new week"] {
    tab = open_game(week_306(:finished))
    step(tab, button)
    expect shows_grounds(tab)
  }
}

test "a challenge with grounds gives your points, and its link starts the finished week again" {
  set_time_limit(120s)
  tab = open_game(position(4242, :grounds, moves: opening))
  tab.visit("/?week=4242&grounds=1")
  for button in ["Skip to the map", "Skip the rest", "Challenge a friend"] { step(tab, button) }
  message = tab.copied() else ""
  expect message.starts_with("I scored 27 points") and message.ends_with("/?week=4242&grounds=1")

  tab.visit("/?week=4242&grounds=1")
  expect tab.is_visible("Week 4242") and tab.is_visible("Monday morning") and shows_grounds(tab)
  expect (tab.stored(:local, "game") else "").contains(`"record":{"played":1,"won":1}`)
}

test "an earlier link or save has no grounds or points, and ends as it always did" {
  set_time_limit(120s)
  quiet_day = ["Send 0 scouts", "Stay home today", "Next morning"]
  (tab, days_to_saturday) = if each(true, false) {
    (open_tab("/?week=145"), 5)
  } else {
    moves = [`{"scout":0},{"launch":0},"sleep"`; 4].join(",")
    (open_game(`{"week":145,"moves":[` + moves + `],"draws_line":true}`), 1)
  }

  tab.set_frame_rate(4)
  wait(1s)
  for _ in 0..days_to_saturday {
    for button in quiet_day { step(tab, button) }
  }

  tab.visit("/?week=145&grounds=1")
  expect tab.is_visible("Play week 145 from this link?")
  for button in [
    "Keep playing", "Send 0 scouts", "All", "Launch 12 queens", "Skip to the map", "Skip the rest",
    "See what everyone knew", "Close", "Challenge a friend",
  ] {
    step(tab, button)
    screen = tab.screen()
    expect not ["point", "Point", "Lawn", "Patio"].any(word => screen.contains(word))
  }

  expect tab.texts(css(".plaques .nests")) == [9, 4, 9, 4, 9, 4].map(it => "{it} nests")
  expect (tab.copied() else "").ends_with("/?week=145")
  tab.visit("/?week=145")
  expect tab.is_visible("Week 145") and tab.is_visible("Monday morning") and not shows_grounds(tab)
}

test "a link that differs only in its grounds is another week" {
  set_time_limit(120s)
  tab = open_game(position(145, :grounds, quiet_days: 1))
  tab.visit(each("/?week=145", "/?week=145&grounds=0"))
  tab.click("Abandon it")
  expect tab.is_visible("Monday morning") and not shows_grounds(tab)
  tab.visit("/?week=145&grounds=1")
  expect shows_grounds(tab)
}

test "a link can name any week up to 999999, and one out of range changes nothing" {
  set_time_limit(120s)
  tab = open_tab("/?week=999999&grounds=1")
  expect tab.is_visible("Week 999999") and tab.has_text(css(".conditions"), "is 30% fine. 6 gulls")
  for link in ["/?week=1000000&grounds=1", "/?week=0"] {
    tab.visit(link)
    expect tab.is_visible("That link doesn’t name a week.") and tab.is_visible("Week 999999")
  }
}

test "a week can still be abandoned if another tab moves while you're asked, and isn't counted" {
  set_time_limit(120s)
  record = `"record":{"played":9,"won":4}`
  first = open_game(
    position(4242, :grounds, moves: opening).replace(`"record":{"played":0,"won":0}`, record)
  )
  first.click("New week")
  second = open_tab("/")
  second.set_frame_rate(4)
  step(second, "Next morning")
  expect first.is_visible("Start a new week?")

  step(first, "Abandon it")
  week = first.texts(css(".masthead small"))
  expect week != ["Week 4242"] and second.texts(css(".masthead small")) == week
  expect first.is_visible("Monday morning") and second.is_visible("Monday morning")
  expect (first.stored(:local, "game") else "").contains(record)
}
