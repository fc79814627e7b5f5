import test_tabs { css, open_tab }
import ../helpers/chart { drawn_lane }
import ../helpers/hearing { QuietSpeaker }
import ../helpers/page { now_shown, pick }
import ../sound/speaker { Speaker }

with test_tabs, Speaker = QuietSpeaker {}

test "the keys do what the help says" {
  tab = open_tab("/")
  for _ in 0..15 { tab.press(".") }
  tab.press(",")
  expect now_shown(tab) == "Bar 14 2 in the pond"
  tab.press("j")
  expect drawn_lane(tab, "pip").starts_with("JsssssssrrrrrrJ")
  tab.press("ctrl+z")
  expect drawn_lane(tab, "pip").starts_with("Jsssssssrrrrrr.")
  tab.press("ctrl+shift+z")
  expect tab.is_disabled("Redo")
  tab.press("0")
  tab.press("p")
  expect now_shown(tab) == "Ready 0 in the pond" and tab.is_visible("Pause")
}

test "a duckling that's swimming can't be boosted" {
  tab = open_tab("/")
  tab.press(".")
  tab.press("j")
  expect tab.is_disabled("Undo")
}

test "the help opens and closes" {
  tab = open_tab("/")
  tab.click("How it works")
  expect tab.is_visible("Play or pause")
  tab.press("escape")
  expect not tab.is_visible("Play or pause")
}

test "a key switches Loop, once there's a passage" {
  tab = open_tab("/")
  tab.press("l")
  pick(tab, 12, 14)
  tab.focus("Playhead")
  expect not tab.is_checked("Loop")
  tab.press("l")
  for key in [".", "0"] { tab.press(key) }
  expect tab.is_checked("Loop") and now_shown(tab) == "Bar 12 2 in the pond"
  tab.press("l")
  expect not tab.is_checked("Loop")
}

test "the help explains the strip, a passage, Loop and the download" {
  tab = open_tab("/")
  tab.click("How it works")
  for phrase in ["go to a bar", "Drag along the strip", "Loop plays it", "up to 160 bars"] {
    expect tab.has_text(css(".help"), phrase)
  }
}

test "the help explains Everybody in, and lists its key" {
  tab = open_tab("/")
  tab.click("How it works")
  for phrase in [
    "Everybody in.",
    "due to rest stays at home",
    "Boost everybody into the next bar",
  ] {
    expect tab.has_text(css(".help"), phrase)
  }
}
