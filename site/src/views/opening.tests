import test_tabs { css, open_tab, role }
import ../helpers/chart { drawn_lane }
import ../helpers/page {
  link_to_the_round, now_shown, open_brood, passage_shown, pick, saved_brood, verdict_shown,
}
import ../rules/brood { Brood }

with test_tabs

test "a look at a ready-made brood doesn't cost somebody their own" {
  tab = open_tab("/")
  tab.click("Swims 2 bars")
  open_brood(tab, "One egg")
  tab.reload()
  expect tab.is_checked("Swims 2 bars")
}

test "nothing in the Broods menu replaces a person's own brood until they agree" {
  set_time_limit(120s)
  start = each("First light", "One egg", "A wild brood")
  tab = open_tab("/")
  open_brood(tab, start)
  tab.click("Clear the part")
  own = saved_brood(tab)

  // The items are read from the menu, so that a new one is tried too.
  tab.click("Broods")
  count = tab.count(role(:menuitem))
  tab.press("escape")
  expect count > Preset.all.size
  for at in 1..=count {
    for answer in ["Keep mine", "Open it"] {
      tab.click("Broods")
      tab.click(css("[role=menuitem]:nth-child({at})"))
      expect saved_brood(tab) == own
      tab.click(answer)
      expect (saved_brood(tab) == own) == (answer == "Keep mine")
    }

    tab.click("Undo")
    expect saved_brood(tab) == own
  }
}

test "going from one ready-made or wild brood to the next asks nothing" {
  tab = open_tab("/")
  var seen = List<Brood>()
  for label in ["One egg", "A wild brood", "A wild brood", "Night tide", "First light"] {
    open_brood(tab, label)
    expect not tab.is_visible("Open it") and not seen.has(saved_brood(tab))
    seen.push(saved_brood(tab))
  }
}

test "a ready-made brood starts from the top, and Undo brings back the old one" {
  tab = open_tab("/")
  tab.click(role(:tab, "Moss"))
  tab.click("Next bar")
  open_brood(tab, "Round the pond")
  expect verdict_shown(tab)
    == "The music never stalls. From bar 5, the same jumps come round every 6 bars."
  expect now_shown(tab) == "Ready 0 in the pond" and tab.count(css("button.boost")) == 0
  tab.click("Undo")
  expect verdict_shown(tab).starts_with("The music stalls after bar 25.")
}

test "a wild brood has music in it" {
  tab = open_tab("/")
  before = drawn_lane(tab, "otis")
  open_brood(tab, "A wild brood")
  expect drawn_lane(tab, "otis").starts_with(".Js") and drawn_lane(tab, "otis") != before
}

test "a ready-made or wild brood has no passage, and asks before it replaces one" {
  tab = open_tab("/")
  pick(tab, 30, 40)
  open_brood(tab, each(Preset.all.map(preset => copy preset.label) + ["A wild brood"]))
  tab.click("Open it")
  expect passage_shown(tab) == "none"
}

test "a link asks before it replaces somebody's own brood" {
  address = link_to_the_round()
  tab = open_tab("/")
  tab.click("Swims 2 bars")
  tab.visit(address)
  tab.click("Keep mine")
  expect tab.is_checked("Swims 2 bars")
  tab.visit(address)
  tab.click("Open it")
  expect tab.is_checked("Swims 4 bars")
  tab.click("Undo")
  expect tab.is_checked("Swims 2 bars")
}

test "the question doesn't promise an Undo that another tab can take away" {
  address = link_to_the_round()
  mine = open_tab("/")
  mine.click("Swims 2 bars")
  linked = open_tab(address)
  expect linked.has_text(
    css(".confirm"),
    "until you leave or reload the page, or change or open a brood in another tab",
  )
  linked.click("Open it")
  mine.click("Night")
  expect linked.is_disabled("Undo")
}

test "the question says that following a link in another tab ends Undo, as it does" {
  address = link_to_the_round()
  mine = open_tab("/")
  mine.click("Swims 3 bars")
  open_brood(mine, "One egg")
  expect mine.texts(css(".confirm p")) == [
    "It takes the place of yours. Undo brings yours back until you leave or reload the page, or change or open a brood in another tab, even by following a link. To keep yours for good, copy its link first.",
  ]
  mine.click("Open it")
  _ = open_tab(address)
  expect mine.is_checked("Swims 4 bars") and mine.is_disabled("Undo")
}
