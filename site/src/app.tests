import test_tabs { css, open_tab }

with test_tabs

test "the page opens on a brood of eight" {
  tab = open_tab("/")
  expect tab.count(css(".lane")) == 8
}
