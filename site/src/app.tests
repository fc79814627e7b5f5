import test_tabs { css, open_blank_tab, open_tab }
import ./helpers { QuietSpeaker }

with test_tabs, Speaker = QuietSpeaker {}

test "the page opens on a brood of eight" {
  tab = open_tab("/")
  expect tab.count(css(".lane")) == 8
}

test "the page fits a small phone" {
  set_time_limit(120s)
  tab = open_blank_tab()
  tab.add_touch_screen()
  tab.resize(360, 740)
  tab.visit("/")
  expect not tab.overflows_horizontally(css("main"))
  for _ in 0..12 { tab.click("Next bar") }
  expect not tab.overflows_horizontally(css("html"))
}

test "the song and its verdict fit a laptop's window" {
  set_time_limit(120s)
  tab = open_tab("/")
  tab.resize(1280, 800)
  verdict = tab.bounding_box(css(".verdict"))
  expect verdict.y + verdict.height <= 800.0
}

test "no run of clicks and keys breaks the page" {
  set_time_limit(240s)
  tab = open_tab("/")
  tab.set_frame_rate(2)
  tab.run_random_steps(80)
}
