import test_tabs { BrowserTab, css, open_blank_tab, open_tab }
import ../helpers/chart { drawn_lane }
import ../helpers/hearing { QuietSpeaker }
import ../helpers/page { open_brood, passage_shown, saved_brood, verdict_shown }
import ../rules/link
import ../sound/speaker { Speaker }

with test_tabs, Speaker = QuietSpeaker {}

test "each change can be undone and redone" {
  tab = open_tab("/")
  expect tab.is_disabled("Undo") and tab.is_disabled("Redo")
  tab.click("Swims 2 bars")
  tab.click("Rests 1 bar")
  expect drawn_lane(tab, "pip").starts_with("Jsr.")
  tab.click("Undo")
  expect drawn_lane(tab, "pip").starts_with("Jsrrrrrr") and tab.is_checked("Rests 6 bars")
  tab.click("Undo")
  expect drawn_lane(tab, "pip").starts_with("Jsssssss") and tab.is_disabled("Undo")
  tab.click("Redo")
  expect tab.is_checked("Swims 2 bars")
}

test "a change that changes nothing isn't a step" {
  tab = open_tab("/")
  tab.click("Clear the part")
  tab.click("Clear the part")
  tab.click("Undo")
  expect tab.is_disabled("Undo")
}

test "the brood is still there after a reload" {
  tab = open_tab("/")
  tab.click("Boost Wren by 1")
  tab.reload()
  expect verdict_shown(tab).starts_with("The music stalls after bar 142.")
}

test "two tabs share the brood, and one can't undo the other's work" {
  (first, second) = (open_tab("/"), open_tab("/"))
  first.click("Swims 2 bars")
  second.click("Rests 1 bar")
  expect drawn_lane(first, "pip").starts_with("Jsr.") and first.is_disabled("Undo")
}

test "a save from before there were passages opens with none" {
  tab = open_blank_tab()
  tab.store(:local, "brood", `{"ducklings":[{"name":"pip"}],"mood":"dusk","tempo":90}`)
  tab.visit("/")
  expect tab.count(css(".lane")) == 1 and passage_shown(tab) == "none"
}

test "a damaged save gives the first brood" {
  tab = open_blank_tab()
  tab.store(:local, "brood", `{"ducklings":[],"mood":"dusk","tempo":90}`)
  tab.visit("/")
  expect tab.count(css(".lane")) == 8
}

test "changes still work when they can't be saved" {
  tab = open_tab("/")
  tab.set_storage_full(true)
  tab.click("Swims 2 bars")
  expect drawn_lane(tab, "pip").starts_with("Jsr")
}

test "Undo brings back a replaced brood after a great many clicks, and Redo the new one" {
  set_time_limit(240s)
  clicks = each(200, 1500)
  tab = open_tab("/")
  tab.click("Swims 3 bars")
  mine = saved_brood(tab)
  open_brood(tab, "One egg")
  tab.click("Open it")
  for at in 0..clicks { tab.click(css("#cell-{at % 16}-{1 + at % 7}")) }
  left = saved_brood(tab)

  for _ in 0..=clicks { tab.press("ctrl+z") }
  expect saved_brood(tab) == mine and tab.is_checked("Swims 3 bars")
  tab.click("Undo")
  expect tab.is_checked("Swims 8 bars") and tab.is_disabled("Undo")
  for _ in 0..clicks + 2 { tab.press("ctrl+shift+z") }
  expect saved_brood(tab) == left and tab.is_disabled("Redo")
}

// What a person may do between replacing a brood and wanting it back.
type Deed =
  | write(Clicks)
  | replace
  | undo
  | redo
  | look_in_another_tab
  | change_in_another_tab
  | follow_link_in_another_tab

// Long runs are too slow to draw, and the test above has them.
type Clicks = Int where 1 <= it <= 3

// Opens a link, and agrees if it asks.
fn follow_link(tab: BrowserTab, brood: Brood) {
  tab.visit("/#{link.write(brood)}")
  if tab.is_visible("Open it") { tab.click("Open it") }
}

test "Undo goes back through every brood since another tab last changed it" (deeds: [Deed; 4]) {
  set_time_limit(240s)
  (tab, other) = (open_tab("/"), open_blank_tab())
  tab.click("Swims 3 bars")

  // Every brood that Undo or Redo should reach, oldest first, and which of them is showing.
  var broods: List<Brood> = [Preset.first_light.brood(), saved_brood(tab)]
  var at = 1
  for number, deed in deeds {
    linked = Brood(Preset.one_egg.brood().ducklings, :night, 70 + number)
    var made = List<Brood>()
    match deed {
      :write(clicks) => for click in 0..clicks {
        tab.click(css("#cell-{click % 16}-{1 + click % 7}"))
        made.push(saved_brood(tab))
      }
      :replace => {
        follow_link(tab, linked)
        made.push(linked)
      }
      :undo => {
        tab.press("ctrl+z")
        at = max(at - 1, 0)
      }
      :redo => {
        tab.press("ctrl+shift+z")
        at = min(at + 1, broods.size - 1)
      }
      :look_in_another_tab => follow_link(other, broods[at])
      :change_in_another_tab => {
        other.visit("/")
        other.click(css("#cell-0-8"))
        (broods, at) = ([saved_brood(other)], 0)
      }
      :follow_link_in_another_tab => {
        follow_link(other, linked)
        (broods, at) = ([linked], 0)
      }
    }

    if not made.is_empty() { (broods, at) = (broods[..=at] + made, at + made.size) }
    expect saved_brood(tab) == broods[at] and tab.is_enabled("Redo") == (at < broods.size - 1)
  }

  for earlier in reverse broods[..at] {
    tab.click("Undo")
    expect saved_brood(tab) == earlier
  }

  expect tab.is_disabled("Undo")
}
