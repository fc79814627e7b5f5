import test_tabs { css, open_tab }
import ../helpers/page { verdict_shown }

with test_tabs

test "with its first boost taken back, nobody goes first" {
  tab = open_tab("/")
  tab.click("Take back the boost in bar 1")
  expect verdict_shown(tab).starts_with("Nobody dares to go first. The smallest boost is 1 for")
  expect tab.count(css(".swim")) == 0
  tab.click("Jump next bar")
  expect verdict_shown(tab).starts_with("The music stalls after bar 25.")
    and tab.is_disabled("Jump next bar")
}

test "taking back one boost leaves the others" {
  tab = open_tab("/")
  for _ in 0..14 { tab.click("Next bar") }
  tab.click("Jump next bar")
  tab.click("Take back the boost in bar 15")
  expect tab.texts(css(".given")) == ["+1 in bar 1"]
}
