import test_tabs { open_tab }
import ../helpers/page { enter, passage_shown, pick, saved_brood, verdict_shown }
import ../rules/presets { Preset }
import ../rules/stretch { Stretch }

with test_tabs

const refusal = "A bar is a whole number from 1 to 480."

test "with no passage yet, the end that isn't typed is 1 or 480" {
  (field, expected) = each(("From bar", "143 to 480"), ("To bar", "1 to 143"))
  tab = open_tab("/")
  expect passage_shown(tab) == "none" and tab.is_disabled("Clear the passage")
  enter(tab, field, "143")
  expect passage_shown(tab) == expected and not tab.is_visible(refusal)
}

test "an end that's typed past the other takes it along, and each number is one step of Undo" {
  tab = open_tab("/")
  enter(tab, "From bar", "143")
  enter(tab, "To bar", "20")
  expect passage_shown(tab) == "20 to 20"
  enter(tab, "From bar", " 480 ")
  expect passage_shown(tab) == "480 to 480"
  for earlier in ["20 to 20", "143 to 480", "none"] {
    tab.click("Undo")
    expect passage_shown(tab) == earlier
  }

  expect tab.is_disabled("Undo")
}

test "anything but a whole number from 1 to 480 is refused, and changes nothing" {
  tab = open_tab("/")
  enter(tab, "From bar", "143")
  enter(tab, "To bar", "20")
  enter(
    tab,
    each("From bar", "To bar"),
    each("0", "481", "2.5", "abc", "", "-3", "1e2", "99999999999999999999"),
  )

  expect tab.is_visible(refusal) and passage_shown(tab) == "20 to 20"
  expect saved_brood(tab).passage == Stretch { first: 20, last: 20 }
  tab.click("Undo")
  expect passage_shown(tab) == "143 to 480"
}

test "a passage changes nothing else, keeps its bars when rules change, and can be cleared" {
  tab = open_tab("/")
  verdict = verdict_shown(tab)
  pick(tab, 30, 40)
  expect verdict_shown(tab) == verdict
  tab.click("Clear the passage")
  expect passage_shown(tab) == "none" and saved_brood(tab) == Preset.first_light.brood()
  tab.click("Undo")
  for change in ["Swims 2 bars", "Let Pip go", "Hatch a duckling", "Night"] { tab.click(change) }
  tab.reload()
  expect passage_shown(tab) == "30 to 40"
}
