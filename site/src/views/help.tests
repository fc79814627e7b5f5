import test_tabs { open_tab }
import ../helpers { QuietSpeaker, drawn_lane, now_shown }
import ../sound/speaker { Speaker }

with test_tabs, Speaker = QuietSpeaker {}

test "the keys do what the help says" {
  tab = open_tab("/")
  for _ in 0..15 { tab.press(".") }
  tab.press(",")
  expect now_shown(tab) == "Bar 14 2 in the pond"
  tab.press("j")
  expect drawn_lane(tab, "pip").starts_with("JsssssssrrrrrrJ")
  tab.press("ctrl+z")
  expect drawn_lane(tab, "pip").starts_with("Jsssssssrrrrrr.")
  tab.press("ctrl+shift+z")
  expect tab.is_disabled("Redo")
  tab.press("0")
  tab.press("p")
  expect now_shown(tab) == "Ready 0 in the pond" and tab.is_visible("Pause")
}

test "a duckling that's swimming can't be boosted" {
  tab = open_tab("/")
  tab.press(".")
  tab.press("j")
  expect tab.is_disabled("Undo")
}

test "the help opens and closes" {
  tab = open_tab("/")
  tab.click("How it works")
  expect tab.is_visible("Play or pause")
  tab.press("escape")
  expect not tab.is_visible("Play or pause")
}
