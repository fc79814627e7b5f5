import test_tabs { css, open_tab, wait }
import ../helpers/hearing { QuietSpeaker, open_looping, start_playing, wait_bars }
import ../helpers/page { now_shown }
import ../helpers/songs { first_light }
import ../sound/speaker { Speaker }

with test_tabs, Speaker = QuietSpeaker {}

test "the timeline follows the playhead, unless it has been paged away" {
  tab = start_playing()
  tab.resize(390, 800)
  wait(28s)
  expect now_shown(tab) == "Bar 13 2 in the pond"
  expect tab.texts(css(".bar-number"))[0] == "9"
  tab.click("Later bars")
  wait(3s)
  expect tab.texts(css(".bar-number"))[0] == "17" and tab.count(css(".playhead")) == 0
  tab.click("Back to the start")
  expect tab.texts(css(".bar-number"))[0] == "1"
}

test "the timeline still follows the playhead after a phone is turned upright" {
  tab = start_playing()
  for _ in 0..20 { tab.click("Next bar") }
  tab.resize(390, 800)
  wait(5s)
  expect now_shown(tab).starts_with("Bar 22 ") and tab.count(css(".playhead")) == 1
}

test "the forecast follows a loop round, and stays still if that's all in view" {
  set_time_limit(120s)
  (last, pages) = each((15, ["1", "1"]), (17, ["9", "1"]))
  tab = open_looping(first_light(2, last))
  tab.resize(390, 800)
  for _ in 2..12 { tab.click("Next bar") }
  tab.click("Play")
  wait_bars(F64(last - 12) + 0.5)
  expect now_shown(tab).starts_with("Bar {last} ") and tab.texts(css(".bar-number"))[0] == pages[0]
  wait_bars(1.0)
  expect now_shown(tab).starts_with("Bar 2 ") and tab.texts(css(".bar-number"))[0] == pages[1]
}

test "a narrow window shows fewer bars" {
  tab = open_tab("/")
  tab.resize(390, 800)
  expect tab.texts(css(".bar-number")) == ["1", "5", "9", "13"]
}

test "a change of width keeps the playhead in view, and doesn't go back to one that was left" {
  set_time_limit(120s)
  bar = each(0, 1, 16, 17, 40, 57)
  (from, to) = each((1280, 390), (390, 1280))
  tab = open_tab("/")
  tab.resize(from, 800)
  for _ in 0..bar { tab.press(".") }
  tab.resize(to, 800)
  expect tab.count(css(".playhead")) == 1

  for _ in 0..6 { tab.click("Later bars") }
  first_number = tab.texts(css(".bar-number"))[0]
  tab.resize(from, 800)
  expect tab.count(css(".playhead")) == 0 and tab.texts(css(".bar-number"))[0] == first_number
}
