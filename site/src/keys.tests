import test_tabs { css, wait }
import ./driver { open_at }

with test_tabs

test "holding the key that skips a flight doesn't skip its report too" {
  tab = open_at(:wednesday_scouted)
  tab.click("Stay home today")
  wait(1s)
  tab.key_down("n")
  wait(1s)
  tab.key_repeat("n")
  expect tab.texts(css(".eyebrow")) == ["Wednesday evening"]
}
