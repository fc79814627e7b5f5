import test_tabs { css, open_tab, role, wait }
import ../helpers/hearing {
  QuietSpeaker, expect_heard, expect_steady_beat, notes_heard, open_looping, steps_cued, steps_in,
  wait_bars,
}
import ../helpers/page { enter, now_shown, open_linked, passage_shown, saved_brood, verdict_shown }
import ../helpers/songs { first_light }
import ../rules/link
import ../rules/presets { Preset }
import ../rules/stretch { Stretch }
import ../sound/speaker { Speaker }

with test_tabs, Speaker = QuietSpeaker {}

test "Loop needs a passage, and playing is as before while it's off" {
  expect open_tab("/", browser: "other").is_disabled("Loop")
  tab = open_linked(first_light(2, 2))
  tab.set_frame_rate(1)
  tab.click("Play")
  wait_bars(3.0)
  expect now_shown(tab) == "Bar 3 3 in the pond" and not tab.is_checked("Loop")
}

test "a passage's first bar follows its last, with the notes that those bars have in the song" {
  brood = first_light(12, 14)
  tab = open_looping(brood)
  expect now_shown(tab) == "Bar 12 2 in the pond"
  tab.click("Play")
  wait_bars(6.0)
  expect_heard(brood, [12, 13, 14, 12, 13, 14])
  heard = notes_heard()
  expect heard.all(note => note is :tone(:flute | :bells, ..)) and Speaker.hush.calls.size == 3
}

test "at 120 beats a minute, bars 1 to 4 and their first plop come round every 8 seconds" {
  open_looping(first_light(1, 4, tempo: 120)).click("Play")
  wait(25s)
  starts = Speaker.sing.calls
    .filter(call => call.args.notes == [:tone(:marimba, 65, 0), :plop])
    .map(call => call.args.due)
  expect starts.size == 4
  for round, start in starts {
    expect (start - starts[0]).is_near(8.0 * F64(round), 0.000001)
  }
}

test "a loop goes on past the song's end, until going outside it switches Loop off" {
  set_time_limit(120s)
  brood = first_light(24, 31)
  tab = open_looping(brood)
  tab.click("Play")
  wait_bars(7.5)
  expect now_shown(tab) == "Bar 31 0 in the pond" and tab.count(css(".verdict.urgent")) == 0
  wait_bars(1.0)
  expect tab.attribute(css(".pond"), "aria-label") == "In the pond: Mabel, Juno"
  expect_heard(brood, [24, 25, 26, 27, 28, 29, 30, 31])

  for _ in 10..24 { tab.click("Previous bar") }
  expect now_shown(tab).starts_with("Bar 10 ") and not tab.is_checked("Loop")
  wait_bars(20.0)
  expect now_shown(tab) == "Bar 26 0 in the pond" and tab.is_visible("Play")
  expect passage_shown(tab) == "24 to 31" and tab.count(css(".verdict.urgent")) == 1
}

test "a loop comes round from the last bar of the day" {
  var brood = Preset.round.brood()
  (brood.passage, brood.tempo) = (Stretch { first: 479, last: 480 }, 112)
  open_looping(brood).click("Play")
  wait_bars(5.0)
  expect_heard(brood, [479, 480, 479, 480, 479])
}

test "Jump next bar boosts the first bar from the last, and a new passage waits for the bar line" {
  set_time_limit(120s)
  before = first_light(7, 12)
  tab = open_looping(before)
  tab.click(role(:tab, "Moss"))
  tab.click("Play")
  wait_bars(5.5)
  tab.click("Jump next bar")
  expect tab.texts(css(".given")) == ["+1 in bar 7"]
  wait_bars(1.0)
  expect now_shown(tab) == "Bar 7 8 in the pond"
  wait_bars(2.0)
  enter(tab, "From bar", "17")
  expect passage_shown(tab) == "17 to 17" and now_shown(tab).starts_with("Bar 9 ")
  wait_bars(3.5)

  expect steps_cued()[..12 * 16]
    == steps_in(before, [7, 8, 9, 10, 11, 12]) + steps_in(saved_brood(tab), [7, 8, 9, 17, 17, 17])
  expect_steady_beat()
}

test "Everybody in, from a loop's last bar, brings all eight into every later round on the beat" {
  set_time_limit(120s)
  before = first_light(3, 6)
  tab = open_looping(before)
  tab.click("Play")
  wait_bars(3.5)
  (cued, hushes) = (Speaker.sing.calls.size, Speaker.hush.calls.size)
  tab.click("Everybody in")
  expect tab.is_visible("Boosted Juno, Fen, Biscuit, Wren and Moss into bar 3.")
  after = saved_brood(tab)
  expect after.ducklings.map(duckling => duckling.boost_in(3)) == [0, 0, 0, 1, 1, 1, 1, 3]
  for bar in [3, 4, 5, 6, 3, 4, 5, 6] {
    wait_bars(1.0)
    expect now_shown(tab) == "Bar {bar} 8 in the pond"
  }

  (was, round) = (steps_in(before, [3, 4, 5, 6]), steps_in(after, [3, 4, 5, 6]))
  for at, notes in steps_cued() {
    expect notes == if at < cued { was[at] } else { round[at % 64] }
  }

  expect_steady_beat()
  expect Speaker.hush.calls.size == hushes and tab.is_checked("Loop")
}

test "switching Loop on while playing lets the bar finish, and moves only a playhead outside" {
  (first, last, bars) = each((12, 13, [1, 2, 12, 13, 12]), (1, 3, [1, 2, 3, 1, 2]))
  brood = first_light(first, last)
  tab = open_linked(brood)
  tab.set_frame_rate(1)
  tab.click("Next bar")
  tab.click("Play")
  wait_bars(1.5)
  tab.click("Loop")
  wait_bars(3.5)
  expect_heard(brood, bars)
}

test "a paused playhead that's left outside goes to the first bar at once" {
  tab = open_looping(first_light(12, 14))
  tab.click("Next bar")
  enter(tab, "From bar", "5")
  expect now_shown(tab).starts_with("Bar 13 ")
  enter(tab, "To bar", "12")
  expect now_shown(tab).starts_with("Bar 5 ")
  for _ in 0..2 { tab.click("Undo") }
  expect now_shown(tab).starts_with("Bar 12 ") and tab.is_checked("Loop")

  tab.click("Play")
  wait(1s)
  enter(tab, "From bar", "20")
  tab.click("Pause")
  expect now_shown(tab).starts_with("Bar 20 ") and tab.is_checked("Loop")
}

test "Back to the start goes to the first bar, and a step past either end switches Loop off" {
  (button, presses, outside) = each(("Next bar", 3, 15), ("Previous bar", 1, 11))
  tab = open_looping(first_light(12, 14))
  for _ in 0..2 { tab.click("Next bar") }
  tab.click("Back to the start")
  expect now_shown(tab).starts_with("Bar 12 ") and tab.is_checked("Loop")
  for _ in 0..presses { tab.click(button) }
  expect now_shown(tab).starts_with("Bar {outside} ") and not tab.is_checked("Loop")
  tab.click("Back to the start")
  expect now_shown(tab) == "Ready 0 in the pond" and passage_shown(tab) == "12 to 14"
}

test "losing the passage switches Loop off, and it stays off when the passage comes back" {
  (lose, restore) = each(("Clear the passage", "Undo"), ("Undo", "Redo"))
  tab = open_looping(first_light(12, 14))
  tab.click(lose)
  expect tab.is_disabled("Loop") and now_shown(tab).starts_with("Bar 12 ")
  tab.click(restore)
  expect passage_shown(tab) == "12 to 14" and not tab.is_checked("Loop")
}

test "a loop follows another tab's changes to the passage, and that tab has its own switch" {
  tab = open_looping(first_light(12, 14))
  tab.click("Play")
  other = open_tab("/")
  expect passage_shown(other) == "12 to 14" and not other.is_checked("Loop")
  enter(other, "From bar", "20")
  wait_bars(2.5)
  expect now_shown(tab).starts_with("Bar 20 ") and now_shown(other) == "Ready 0 in the pond"
  other.click("Clear the passage")
  other.click("Undo")
  wait_bars(1.0)
  expect now_shown(tab).starts_with("Bar 21 ") and not tab.is_checked("Loop")
}

test "Loop is off after a reload, and after opening a brood that has a passage of its own" {
  tab = open_looping(first_light(12, 14))
  tab.reload()
  expect passage_shown(tab) == "12 to 14" and not tab.is_checked("Loop")
  tab.click("Loop")
  tab.visit("/#{link.write(first_light(5, 13))}")
  tab.click("Open it")
  expect passage_shown(tab) == "5 to 13" and not tab.is_checked("Loop")
  expect now_shown(tab) == "Ready 0 in the pond"
}

test "Loop doesn't change the suggestion, and taking that doesn't move the playhead" {
  verdict = verdict_shown(open_tab("/", browser: "other"))
  tab = open_looping(first_light(24, 31))
  expect verdict_shown(tab) == verdict
  tab.click("Boost Wren by 1")
  expect now_shown(tab) == "Bar 24 4 in the pond"
    and tab.is_checked("Loop")
    and tab.is_visible("Play")
}
