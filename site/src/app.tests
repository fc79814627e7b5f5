import test_tabs { css, open_tab }
import ./helpers { QuietSpeaker }

with test_tabs, Speaker = QuietSpeaker {}

test "the page opens on a brood of eight" {
  tab = open_tab("/")
  expect tab.count(css(".lane")) == 8
}
