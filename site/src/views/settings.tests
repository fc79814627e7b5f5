import test_tabs { css, open_tab, wait }
import ../helpers { QuietSpeaker, now_shown }
import ../sound/speaker { Speaker }

with test_tabs, Speaker = QuietSpeaker {}

test "the tempo and the time of day change what's heard" {
  tab = open_tab("/")
  tab.set_frame_rate(2)
  tab.type("Tempo", "150")
  tab.click("Dusk")
  expect tab.is_visible("150 bpm") and tab.count(css(".pond.dusk")) == 1
  tab.click("Play")

  // A bar lasts 1.6 seconds, and the first begins after 0.5.
  wait(3750ms)
  expect now_shown(tab) == "Bar 3 3 in the pond"
  expect Speaker.sing.calls[6].args.notes == [:tone(:marimba, 69, 0)]
  expect Speaker.sing.calls[4].args.notes[0] == :tone(:marimba, 64, 0)
}

test "Undo puts the slider back" {
  tab = open_tab("/")
  tab.type("Tempo", "70")
  tab.click("Undo")
  expect tab.value("Tempo") == "112" and tab.is_visible("112 bpm")
}
