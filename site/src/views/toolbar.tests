import test_tabs { css, open_tab, role }
import ../helpers/page { open_brood, saved_brood }
import ../rules/brood { Brood }

with test_tabs

test "a look at a ready-made brood doesn't cost somebody their own" {
  tab = open_tab("/")
  tab.click("Swims 2 bars")
  open_brood(tab, "One egg")
  tab.reload()
  expect tab.is_checked("Swims 2 bars")
}

test "nothing in the Broods menu replaces a person's own brood until they agree" {
  set_time_limit(120s)
  start = each("First light", "One egg", "A wild brood")
  tab = open_tab("/")
  open_brood(tab, start)
  tab.click("Clear the part")
  own = saved_brood(tab)

  // The items are read from the menu, so that a new one is tried too.
  tab.click("Broods")
  count = tab.count(role(:menuitem))
  tab.press("escape")
  expect count > Preset.all.size
  for at in 1..=count {
    for answer in ["Keep mine", "Open it"] {
      tab.click("Broods")
      tab.click(css("[role=menuitem]:nth-child({at})"))
      expect saved_brood(tab) == own
      tab.click(answer)
      expect (saved_brood(tab) == own) == (answer == "Keep mine")
    }

    tab.click("Undo")
    expect saved_brood(tab) == own
  }
}

test "going from one ready-made or wild brood to the next asks nothing" {
  tab = open_tab("/")
  var seen = List<Brood>()
  for label in ["One egg", "A wild brood", "A wild brood", "Night tide", "First light"] {
    open_brood(tab, label)
    expect not tab.is_visible("Open it") and not seen.has(saved_brood(tab))
    seen.push(saved_brood(tab))
  }
}
