import test_tabs { css, open_tab, wait }
import ./driver { open_at, step }

with test_tabs

test "a new week is asked about only while one is under way" {
  set_time_limit(120s)
  tab = open_at(:monday)
  step(tab, "New week")
  expect not tab.is_visible("Start a new week?") and not tab.is_visible("Week 306")

  step(tab, "Send 1 scout")
  tab.click("All")
  tab.click("New week")
  expect tab.is_visible("Start a new week?")
  tab.click("Keep playing")
  expect tab.is_visible("Launch 12 queens")
  tab.click("New week")
  step(tab, "Abandon it")
  expect tab.is_enabled("Send 1 scout") and tab.count(css(".queen[aria-pressed=true]")) == 0
}

test "a new week can be started in the middle of a flight" {
  tab = open_at(:wednesday_scouted)
  tab.click("Stay home today")
  wait(1s)
  tab.click("New week")
  step(tab, "Abandon it")
  expect tab.is_enabled("Send 1 scout") and tab.count(css(".flown")) == 0
}

test "a challenge links to the same week" {
  tab = open_at(:finished)
  tab.click("Challenge a friend")
  message = tab.copied() else ""
  expect message.starts_with("I founded 8 nests") and message.ends_with("/?week=306")
}

test "a friend who follows a challenge gets that week, whatever address it was copied at" {
  set_time_limit(120s)
  tab = open_at(:finished)
  tab.visit(each("/#_=_", "/?from=chat", "/?from=chat#top"))
  tab.click("Challenge a friend")
  (_, some(link)) = (tab.copied() else "").cut_text("://") else panic("the challenge has a link")
  address = link[link.find('/') else panic("the link has a path")..]
  expect open_tab(address, browser: "friend").texts(css(".masthead small")) == ["Week 306"]
}

test "a link deals its week once, and then leaves the address" {
  set_time_limit(120s)
  tab = open_at(:finished)
  tab.visit("/?week=77")
  expect tab.is_visible("Week 77") and tab.is_visible("Monday morning")
  wait(1s)
  step(tab, "New week")
  tab.reload()
  expect not tab.is_visible("Week 77")
}

test "a link doesn't wipe out a game without asking" {
  set_time_limit(120s)
  tab = open_at(:wednesday)
  tab.visit("/?week=306")
  expect tab.is_enabled("Send 1 scout") and tab.count(css("dialog")) == 0
  tab.visit("/?week=77")
  tab.click("Keep playing")
  expect tab.is_visible("Week 306") and tab.is_visible("Wednesday morning")
  tab.visit("/?week=soon")
  expect tab.is_visible("That link doesn’t name a week.") and tab.is_visible("Week 306")
}

test "each way of beginning a week draws its lines by lot, even after a save that didn't" {
  set_time_limit(120s)
  newcomer = open_tab("/", browser: "newcomer")
  expect (newcomer.stored(:local, "game") else "").contains(`"draws_line":true`)

  replayer = open_at(:finished)
  step(replayer, "Play a new week")
  expect (replayer.stored(:local, "game") else "").contains(`"draws_line":true`)

  friend = open_at(:finished)
  friend.visit("/?week=77")
  expect (friend.stored(:local, "game") else "").contains(`"draws_line":true`)
}
