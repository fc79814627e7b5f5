import test_tabs { css, open_tab, wait }
import ../helpers { QuietSpeaker, bars_across, drawn_lane, now_shown, verdict_shown }
import ../sound/speaker { Speaker }

with test_tabs, Speaker = QuietSpeaker {}

test "a stall is forecast, and its suggested boost causes the jump that it promised" {
  tab = open_tab("/")
  expect verdict_shown(tab)
    == "The music stalls after bar 25. The smallest boost is 1 for Wren, in bar 25. It keeps the music going to bar 110."
  expect bars_across(tab, ".silence", "x") == [25.0]
  expect bars_across(tab, ".badge-suggested circle", "cx") == [24.5]
  expect drawn_lane(tab, "wren")[..26] == "......Jsssssssrrrrrrrr...."

  tab.click("Boost Wren by 1")
  expect drawn_lane(tab, "wren")[..26] == "......Jsssssssrrrrrrrr..Js"
  expect tab.texts(css(".badge-given")) == ["+1", "+1"]
  expect verdict_shown(tab).starts_with("The music stalls after bar 110.")
  expect now_shown(tab) == "Ready 0 in the pond" and tab.is_visible("Play")
}

test "a boost that's taken after the music has stopped goes back and plays its jump" {
  tab = open_tab("/")
  tab.set_frame_rate(2)
  tab.click("Play")
  wait(60s)
  expect tab.count(css(".verdict.urgent")) == 1
  tab.click("Boost Wren by 1")
  expect now_shown(tab) == "Bar 24 2 in the pond" and tab.is_visible("Go on, Wren!")
  wait(3s)
  expect tab.attribute(css(".pond"), "aria-label") == "In the pond: Juno, Wren"
}

test "the timeline turns to a boost that's out of view" {
  tab = open_tab("/")
  tab.click("Boost Wren by 1")
  tab.click(css("button.boost"))
  expect (tab.texts(css(".bar-number"))[0].to_int() else 0) > 100
  expect tab.count(css(".badge-given")) == 1
}
