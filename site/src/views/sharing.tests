import codec
import json
import test_tabs { open_tab }
import ../helpers/page { link_to_the_round, passage_shown, verdict_shown }
import ../rules/presets { Preset }
import ../rules/stretch { Stretch }

with test_tabs

test "a friend who opens the link gets the brood, and keeps their changes to it" {
  tab = open_tab(link_to_the_round())
  expect verdict_shown(tab).starts_with("The music never stalls. From bar 5")
  expect not tab.address().contains("brood")
  tab.click("Swims 2 bars")
  tab.reload()
  expect tab.is_checked("Swims 2 bars") and not tab.is_visible("Open it")
}

test "a damaged link says so, and changes nothing" {
  tab = open_tab(link_to_the_round()[..200])
  expect tab.is_visible("That link is damaged, so its brood can't be opened.")
  expect verdict_shown(tab).starts_with("The music stalls after bar 25.")
}

test "a link whose passage is 30 to 20, or 1 to 481, is damaged" {
  (first, last, opened) = each((20, 30, "20 to 30"), (30, 20, "none"), (1, 481, "none"))
  var brood = Preset.round.brood()
  brood.passage = Stretch { first: 1, last: 2 }
  text = json.encode(brood).replace(`"first":1,"last":2`, "\"first\":{first},\"last\":{last}")
  tab = open_tab("/#brood={codec.base64_url(text)}")
  expect passage_shown(tab) == opened
  expect tab.is_visible("That link is damaged, so its brood can't be opened.") == (opened == "none")
}

test "a second link that's pasted into the same tab doesn't end Undo" {
  tab = open_tab("/")
  tab.click("Swims 3 bars")
  tab.visit(link_to_the_round())
  tab.click("Open it")
  tab.visit("/#{link.write(Preset.one_egg.brood())}")
  for _ in 0..2 { tab.click("Undo") }
  expect tab.is_checked("Swims 3 bars")
}
