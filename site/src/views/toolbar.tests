import test_tabs { open_tab }
import ../helpers { open_brood }

with test_tabs

test "a look at a ready-made brood doesn't cost somebody their own" {
  tab = open_tab("/")
  tab.click("Swims 2 bars")
  open_brood(tab, "One egg")
  tab.reload()
  expect tab.is_checked("Swims 2 bars")
}
