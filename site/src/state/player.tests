import test_tabs { BrowserTab, css, open_tab, role, wait }
import ../helpers/chart { bars_across, click_at, drawn_lane }
import ../helpers/hearing {
  QuietSpeaker, expect_even, expect_heard, expect_steady_beat, notes_heard, open_looping,
  play_to_step, start_playing, steps_cued, steps_heard, steps_in, wait_bars,
}
import ../helpers/page {
  enter, now_shown, open_brood, open_linked, passage_shown, saved_brood, verdict_shown,
}
import ../helpers/songs { brood_of, first_light }
import ../music/notes { Note }
import ../music/voice { Voice }
import ../rules/brood { Brood }
import ../rules/duckling { Boost, Duckling, Name }
import ../rules/link
import ../rules/presets { Preset }
import ../rules/song { forecast }
import ../rules/stretch { Stretch }

with test_tabs, Speaker = QuietSpeaker {}

test "nothing moves or sounds until Play is pressed" {
  tab = open_tab("/")
  wait(3s)
  expect now_shown(tab) == "Ready 0 in the pond"
  expect Speaker.sing.calls.is_empty()
}

test "the bars go by at the tempo, and the playhead with them" {
  tab = start_playing()
  wait(4900ms)
  expect now_shown(tab) == "Bar 2 2 in the pond"
  wait(50ms)
  expect now_shown(tab) == "Bar 3 3 in the pond"
  expect bars_across(tab, ".playhead", "x1")[0].is_near(2.0, 0.02)
}

test "only the swimmers sing, each step once and evenly" {
  _ = start_playing()
  wait(4s)
  sung = Speaker.sing.calls.map(call => call.args)
  expect sung[..4].all(step => step.notes.is_empty())
  expect sung[4].notes == [:tone(:marimba, 65, 0), :plop]
  expect sung[5].notes.is_empty()
  expect sung[6].notes == [:tone(:marimba, 69, 0)]
  expect sung[20].notes == [:tone(:marimba, 65, 0), :tone(:bass, 38, 3), :plop]
  for at in 1..sung.size {
    expect (sung[at].due - sung[at - 1].due).is_near(15.0 / 112.0, 0.0001)
  }
}

test "every step is cued in turn, and the voices in each bar are those of the lanes' swimmers" {
  set_time_limit(120s)
  preset = each(Preset.all)
  brood = preset.brood()
  tab = open_tab("/")
  open_brood(tab, preset.label)
  tab.set_frame_rate(1)
  tab.click("Play")

  // The beat before bar 1, and then 26 bars, which is the whole of First light.
  wait(1m * (1 + 26 * 4) / brood.tempo + 100ms)
  sung = steps_cued()
  song = forecast(brood.ducklings)
  for at, notes in sung { expect notes == score.notes_at(brood, song, opening + at) }

  // In these broods, no two ducklings have the same voice.
  bars = sung[4..4 + 26 * 16].chunks(16).map(bar => bar.flat_map(notes => notes))
  for duckling in brood.ducklings {
    lane = drawn_lane(tab, duckling.name.name)
    for at, notes in bars {
      expect notes.any(note => note.voice() == duckling.voice) == (lane[at] is 'J' | 's')
    }
  }
}

test "while the song plays, editing a duckling that's at home doesn't make it sing" {
  tab = start_playing()
  wait(1s)
  tab.click(role(:tab, "Moss"))
  tab.click("G5, step 2")
  tab.click("Make up a part")
  tab.type("Sings", "Quack")
  wait(1s)
  heard = notes_heard()
  expect heard.size == 6 and heard.all(note => note is :plop | :tone(:marimba, ..))
}

test "a pause hushes the sound and keeps the place" {
  tab = start_playing()
  wait(3s)
  hushes = Speaker.hush.calls.size
  tab.click("Pause")
  cued = Speaker.sing.calls.size
  wait(10s)
  expect Speaker.sing.calls.size == cued and Speaker.hush.calls.size == hushes + 1
  expect now_shown(tab) == "Bar 2 2 in the pond"
  tab.click("Play")
  wait(2200ms)
  expect now_shown(tab) == "Bar 3 3 in the pond"
}

test "playing stops after a stall, and Play then starts again" {
  tab = start_playing()
  wait(70s)
  expect now_shown(tab) == "Bar 26 0 in the pond"
  tab.click("Play")
  wait(1s)
  expect now_shown(tab) == "Bar 1 1 in the pond"
}

test "playing goes on through a lull, and stops once the pond is empty for good" {
  set_time_limit(120s)
  var brood = Preset.first_light.brood()
  brood.boost(Boost { name: :wren, bar: 143, courage: 1 })
  tab = open_linked(brood)
  tab.set_frame_rate(1)
  for _ in 0..25 { tab.press(".") }
  tab.click("Play")
  wait(1m * 4 * (143 - 25) / 112 + 1s)
  expect now_shown(tab) == "Bar 143 1 in the pond" and tab.is_visible("Pause")
  expect tab.attribute(css(".pond"), "aria-label") == "In the pond: Wren"

  last_sound = forecast(brood.ducklings).last_bar_with_sound()
  for _ in 143..last_sound { tab.press(".") }
  wait(10s)
  expect now_shown(tab) == "Bar {last_sound + 1} 0 in the pond" and tab.is_visible("Play")
}

test "a song that goes on is played to the last step of bar 480, and no further" {
  set_time_limit(120s)
  tab = open_tab("/")
  open_brood(tab, "Round the pond")
  tab.set_frame_rate(1)
  for _ in 0..22 { tab.click("Later bars") }

  // That's the ruler, above the last of the forty bars in view.
  click_at(tab, 40, -1)
  tab.click("Play")
  wait(3s)
  expect now_shown(tab).starts_with("Bar 480 ") and tab.is_visible("Play")
  expect steps_cued() == steps_in(Preset.round.brood(), [480])
}

test "stepping through the bars works while playing, and stops at the start" {
  tab = start_playing()
  for _ in 0..8 { tab.click("Next bar") }
  wait(1s)
  expect now_shown(tab) == "Bar 8 8 in the pond"
  tab.click("Back to the start")
  tab.click("Previous bar")
  expect now_shown(tab) == "Ready 0 in the pond"
}

test "the timeline follows the playhead, unless it has been paged away" {
  tab = start_playing()
  tab.resize(390, 800)
  wait(28s)
  expect now_shown(tab) == "Bar 13 2 in the pond"
  expect tab.texts(css(".bar-number"))[0] == "9"
  tab.click("Later bars")
  wait(3s)
  expect tab.texts(css(".bar-number"))[0] == "17" and tab.count(css(".playhead")) == 0
  tab.click("Back to the start")
  expect tab.texts(css(".bar-number"))[0] == "1"
}

test "each note is announced before it's sung" {
  _ = start_playing()
  wait(3s)
  announced = Speaker.prepare.calls.map(call => call.args.notes)
  sung = steps_cued()
  expect announced.size == sung.size + 15 and announced[..sung.size - 1] == sung[1..]
}

test "the beat stays even while rules are changed, and each change is heard from the next cue" {
  set_time_limit(120s)
  tab = start_playing()
  var brood = Preset.first_light.brood()
  var expected = List<List<Note>>()
  for at, label in [
    "Rests 1 bar", "Swims 1 bar", "Undo", "Dusk", "Needs 0 swimmers", "Watches Moss", "Undo",
  ] {
    // The changes fall at different points in a step.
    wait(700ms + 31ms * at)
    song = forecast(brood.ducklings)
    while expected.size < Speaker.sing.calls.size {
      expected.push(score.notes_at(brood, song, opening + expected.size))
    }

    tab.click(label)
    brood = saved_brood(tab)
  }

  expect expected.size > 40 and steps_cued() == expected
  expect_steady_beat()
  expect Speaker.hush.calls.size == 1
}

test "a new tempo takes over from the step that has been cued, with no step lost" {
  tab = start_playing()
  wait(1s)
  cued = Speaker.sing.calls.size
  tab.type("Tempo", "70")
  tab.press("tab")
  wait(2s)
  sung = Speaker.sing.calls.map(call => call.args)
  times = sung.map(step => step.due)
  expect_even(times[..cued], 112.0)
  expect_even(times[cued - 1..], 70.0)
  expect sung.size == cued + 10 and sung[cued..].all(step => step.step_seconds == 15.0 / 70.0)
  expect sung[14].notes == [:tone(:marimba, 74, 0)]
}

test "notes that a change brings in are announced before they're sung too" {
  tab = start_playing()
  wait(3s)
  (announcements, cued) = (Speaker.prepare.calls.size, Speaker.sing.calls.size)
  tab.click("Night")
  announced = Speaker.prepare.calls[announcements..].flat_map(call => call.args.notes)
  wait(2s)
  sung = Speaker.sing.calls[cued..].flat_map(call => call.args.notes)
  expect sung.size > 10 and sung.all(note => announced.has(note))
}

// Its time passes only in waits, and the page is held up after each by the next of `holds_ms`.
data LateMetronome { holds_ms: List<u16>, time: F64 = 0.0 }

LateMetronome is Metronome {
  fn now(self) -> F64 { @time }

  fn wait_until(edit self, time: F64) -> Metronome.wait_until {
    hold = if @holds_ms.is_empty() { 0 } else { @holds_ms.remove(0) }
    @time = max(@time, time) + F64(hold) / 1000.0
    :woke
  }
}

// A step lasts 125 ms. Pip sings on every step of bar 1, and the song ends after bar 2.
fn short_song() -> Brood {
  brood_of(
    [
      Duckling { name: :pip, watches: [:otis], needs: 1, swim_bars: 1, part: "1234567887654321" },
      Duckling { name: :otis, watches: [:fen], needs: 1 },
      Duckling { name: :fen, watches: [:otis], needs: 1 },
    ],
    [Boost { name: :pip, bar: 1, courage: 1 }],
    tempo: 120,
  )
}

// Plays the short song through, and gives the time of each step in milliseconds.
fn play_short_song() -> List<Int> {
  brood = short_song()
  tab = open_linked(brood)
  tab.set_frame_rate(1)
  tab.click("Play")
  wait(1s)
  expect now_shown(tab) == "Bar 2 0 in the pond" and tab.is_visible("Play")

  // However it was held up, no step is left out or sung twice.
  expect steps_cued() == steps_in(brood, [0, 1, 2])[opening..]
  Speaker.sing.calls.map(call => (1000.0 * call.args.due).round().to_int_clamped())
}

test "a hold-up that's shorter than a step doesn't move the beat"
    with Metronome = LateMetronome { holds_ms: [0, 124, 60, 0, 0, 124, 124] } {
  expect play_short_song() == List.filled_by(36, at => 100 + 125 * at)
}

test "after a long hold-up, the song goes on at once from where it was, at its tempo"
    with Metronome = LateMetronome { holds_ms: [0, 0, 0, 0, 0, 60_000] } {
  times = play_short_song()
  expect times[..6] == [100, 225, 350, 475, 600, 725]
  expect times[6..] == List.filled_by(30, at => 60_725 + 125 * at)
}

test "one hold-up after another never makes the song rush"
    with Metronome = LateMetronome { holds_ms: [200, 125, 126, 0, 300, 300, 100] } {
  times = play_short_song()
  expect times[..7] == [100, 300, 425, 551, 676, 976, 1276]
  expect times[7..] == List.filled_by(29, at => 1401 + 125 * at)
}

test "the timeline still follows the playhead after a phone is turned upright" {
  tab = start_playing()
  for _ in 0..20 { tab.click("Next bar") }
  tab.resize(390, 800)
  wait(5s)
  expect now_shown(tab).starts_with("Bar 22 ") and tab.count(css(".playhead")) == 1
}

test "Loop needs a passage, and playing is as before while it's off" {
  expect open_tab("/", browser: "other").is_disabled("Loop")
  tab = open_linked(first_light(2, 2))
  tab.set_frame_rate(1)
  tab.click("Play")
  wait_bars(3.0)
  expect now_shown(tab) == "Bar 3 3 in the pond" and not tab.is_checked("Loop")
}

test "a passage's first bar follows its last, with the notes that those bars have in the song" {
  brood = first_light(12, 14)
  tab = open_looping(brood)
  expect now_shown(tab) == "Bar 12 2 in the pond"
  tab.click("Play")
  wait_bars(6.0)
  expect_heard(brood, [12, 13, 14, 12, 13, 14])
  heard = notes_heard()
  expect heard.all(note => note is :tone(:flute | :bells, ..)) and Speaker.hush.calls.size == 3
}

test "at 120 beats a minute, bars 1 to 4 and their first plop come round every 8 seconds" {
  open_looping(first_light(1, 4, tempo: 120)).click("Play")
  wait(25s)
  starts = Speaker.sing.calls
    .filter(call => call.args.notes == [:tone(:marimba, 65, 0), :plop])
    .map(call => call.args.due)
  expect starts.size == 4
  for round, start in starts {
    expect (start - starts[0]).is_near(8.0 * F64(round), 0.000001)
  }
}

test "a loop goes on past the song's end, until going outside it switches Loop off" {
  set_time_limit(120s)
  brood = first_light(24, 31)
  tab = open_looping(brood)
  tab.click("Play")
  wait_bars(7.5)
  expect now_shown(tab) == "Bar 31 0 in the pond" and tab.count(css(".verdict.urgent")) == 0
  wait_bars(1.0)
  expect tab.attribute(css(".pond"), "aria-label") == "In the pond: Mabel, Juno"
  expect_heard(brood, [24, 25, 26, 27, 28, 29, 30, 31])

  for _ in 10..24 { tab.click("Previous bar") }
  expect now_shown(tab).starts_with("Bar 10 ") and not tab.is_checked("Loop")
  wait_bars(20.0)
  expect now_shown(tab) == "Bar 26 0 in the pond" and tab.is_visible("Play")
  expect passage_shown(tab) == "24 to 31" and tab.count(css(".verdict.urgent")) == 1
}

test "a loop comes round from the last bar of the day" {
  var brood = Preset.round.brood()
  (brood.passage, brood.tempo) = (Stretch { first: 479, last: 480 }, 112)
  open_looping(brood).click("Play")
  wait_bars(5.0)
  expect_heard(brood, [479, 480, 479, 480, 479])
}

test "Jump next bar boosts the first bar from the last, and a new passage waits for the bar line" {
  set_time_limit(120s)
  before = first_light(7, 12)
  tab = open_looping(before)
  tab.click(role(:tab, "Moss"))
  tab.click("Play")
  wait_bars(5.5)
  tab.click("Jump next bar")
  expect tab.texts(css(".given")) == ["+1 in bar 7"]
  wait_bars(1.0)
  expect now_shown(tab) == "Bar 7 8 in the pond"
  wait_bars(2.0)
  enter(tab, "From bar", "17")
  expect passage_shown(tab) == "17 to 17" and now_shown(tab).starts_with("Bar 9 ")
  wait_bars(3.5)

  expect steps_cued()[..12 * 16]
    == steps_in(before, [7, 8, 9, 10, 11, 12]) + steps_in(saved_brood(tab), [7, 8, 9, 17, 17, 17])
  expect_steady_beat()
}

test "switching Loop on while playing lets the bar finish, and moves only a playhead outside" {
  (first, last, bars) = each((12, 13, [1, 2, 12, 13, 12]), (1, 3, [1, 2, 3, 1, 2]))
  brood = first_light(first, last)
  tab = open_linked(brood)
  tab.set_frame_rate(1)
  tab.click("Next bar")
  tab.click("Play")
  wait_bars(1.5)
  tab.click("Loop")
  wait_bars(3.5)
  expect_heard(brood, bars)
}

test "a paused playhead that's left outside goes to the first bar at once" {
  tab = open_looping(first_light(12, 14))
  tab.click("Next bar")
  enter(tab, "From bar", "5")
  expect now_shown(tab).starts_with("Bar 13 ")
  enter(tab, "To bar", "12")
  expect now_shown(tab).starts_with("Bar 5 ")
  for _ in 0..2 { tab.click("Undo") }
  expect now_shown(tab).starts_with("Bar 12 ") and tab.is_checked("Loop")

  tab.click("Play")
  wait(1s)
  enter(tab, "From bar", "20")
  tab.click("Pause")
  expect now_shown(tab).starts_with("Bar 20 ") and tab.is_checked("Loop")
}

test "Back to the start goes to the first bar, and a step past either end switches Loop off" {
  (button, presses, outside) = each(("Next bar", 3, 15), ("Previous bar", 1, 11))
  tab = open_looping(first_light(12, 14))
  for _ in 0..2 { tab.click("Next bar") }
  tab.click("Back to the start")
  expect now_shown(tab).starts_with("Bar 12 ") and tab.is_checked("Loop")
  for _ in 0..presses { tab.click(button) }
  expect now_shown(tab).starts_with("Bar {outside} ") and not tab.is_checked("Loop")
  tab.click("Back to the start")
  expect now_shown(tab) == "Ready 0 in the pond" and passage_shown(tab) == "12 to 14"
}

test "losing the passage switches Loop off, and it stays off when the passage comes back" {
  (lose, restore) = each(("Clear the passage", "Undo"), ("Undo", "Redo"))
  tab = open_looping(first_light(12, 14))
  tab.click(lose)
  expect tab.is_disabled("Loop") and now_shown(tab).starts_with("Bar 12 ")
  tab.click(restore)
  expect passage_shown(tab) == "12 to 14" and not tab.is_checked("Loop")
}

test "a loop follows another tab's changes to the passage, and that tab has its own switch" {
  tab = open_looping(first_light(12, 14))
  tab.click("Play")
  other = open_tab("/")
  expect passage_shown(other) == "12 to 14" and not other.is_checked("Loop")
  enter(other, "From bar", "20")
  wait_bars(2.5)
  expect now_shown(tab).starts_with("Bar 20 ") and now_shown(other) == "Ready 0 in the pond"
  other.click("Clear the passage")
  other.click("Undo")
  wait_bars(1.0)
  expect now_shown(tab).starts_with("Bar 21 ") and not tab.is_checked("Loop")
}

test "Loop is off after a reload, and after opening a brood that has a passage of its own" {
  tab = open_looping(first_light(12, 14))
  tab.reload()
  expect passage_shown(tab) == "12 to 14" and not tab.is_checked("Loop")
  tab.click("Loop")
  tab.visit("/#{link.write(first_light(5, 13))}")
  tab.click("Open it")
  expect passage_shown(tab) == "5 to 13" and not tab.is_checked("Loop")
  expect now_shown(tab) == "Ready 0 in the pond"
}

test "Loop doesn't change the suggestion, and taking that doesn't move the playhead" {
  verdict = verdict_shown(open_tab("/", browser: "other"))
  tab = open_looping(first_light(24, 31))
  expect verdict_shown(tab) == verdict
  tab.click("Boost Wren by 1")
  expect now_shown(tab) == "Bar 24 4 in the pond"
    and tab.is_checked("Loop")
    and tab.is_visible("Play")
}

test "the notes of a loop's first bar are announced before it comes round" {
  tab = open_looping(first_light(3, 4))
  tab.click("Play")
  wait_bars(1.6)
  announced = Speaker.prepare.calls.map(call => call.args.notes)
  wait_bars(1.0)
  expect announced.size > 36
    and announced == Speaker.sing.calls[1..=announced.size].map(call => call.args.notes)
}

test "the forecast follows a loop round, and stays still if that's all in view" {
  set_time_limit(120s)
  (last, pages) = each((15, ["1", "1"]), (17, ["9", "1"]))
  tab = open_looping(first_light(2, last))
  tab.resize(390, 800)
  for _ in 2..12 { tab.click("Next bar") }
  tab.click("Play")
  wait_bars(F64(last - 12) + 0.5)
  expect now_shown(tab).starts_with("Bar {last} ") and tab.texts(css(".bar-number"))[0] == pages[0]
  wait_bars(1.0)
  expect now_shown(tab).starts_with("Bar 2 ") and tab.texts(css(".bar-number"))[0] == pages[1]
}

test "a new passage begins at the next bar line, whichever step it's picked in" {
  set_time_limit(120s)
  brood = first_light(3, 4)
  tab = open_looping(brood)
  step = each(0, 1, 14, 15)
  play_to_step(tab, step)
  enter(tab, "From bar", "17")
  wait_bars(3.0 - F64(step) / 16.0)
  expect_heard(brood, [3, 17, 17])
  expect now_shown(tab).starts_with("Bar 17 ")
}

test "the switch is obeyed even in the passage's last step" {
  (presses, bars) = each((1, [3, 4, 5]), (2, [3, 3, 3]))
  brood = first_light(3, 3)
  tab = open_looping(brood)
  play_to_step(tab, 15)
  for _ in 0..presses { tab.click("Loop") }
  wait_bars(2.0)
  expect_heard(brood, bars)
}

test "a bar that has already begun to sound is finished, and the beat doesn't move"
    with Speaker = QuietSpeaker { is_in_time: false } {
  brood = first_light(3, 4)
  tab = open_looping(brood)
  play_to_step(tab, 15)
  enter(tab, "From bar", "17")
  wait_bars(3.0)
  expect_heard(brood, [3, 4, 17, 17])
}

test "switching Loop off in the last step of the day ends the song" {
  tab = open_looping(first_light(480, 480))
  play_to_step(tab, 15)
  tab.click("Loop")
  wait(1s)
  expect now_shown(tab) == "Bar 480 0 in the pond" and tab.is_visible("Play")
}

test "Everybody in, from a loop's last bar, brings all eight into every later round on the beat" {
  set_time_limit(120s)
  before = first_light(3, 6)
  tab = open_looping(before)
  tab.click("Play")
  wait_bars(3.5)
  (cued, hushes) = (Speaker.sing.calls.size, Speaker.hush.calls.size)
  tab.click("Everybody in")
  expect tab.is_visible("Boosted Juno, Fen, Biscuit, Wren and Moss into bar 3.")
  after = saved_brood(tab)
  expect after.ducklings.map(duckling => duckling.boost_in(3)) == [0, 0, 0, 1, 1, 1, 1, 3]
  for bar in [3, 4, 5, 6, 3, 4, 5, 6] {
    wait_bars(1.0)
    expect now_shown(tab) == "Bar {bar} 8 in the pond"
  }

  (was, round) = (steps_in(before, [3, 4, 5, 6]), steps_in(after, [3, 4, 5, 6]))
  for at, notes in steps_cued() {
    expect notes == if at < cued { was[at] } else { round[at % 64] }
  }

  expect_steady_beat()
  expect Speaker.hush.calls.size == hushes and tab.is_checked("Loop")
}

test "the notes that Everybody in would open the next bar with are ready before it's pressed" {
  var brood = first_light(1, 2)
  brood.put(Duckling { ..brood.ducklings[7], voice: :hum, part: ".5.............." })
  tab = open_looping(brood)
  tab.click("Play")
  wait_bars(0.75)
  ready = Speaker.stand_by.calls.flat_map(call => call.args.notes)
    + Speaker.prepare.calls.flat_map(call => call.args.notes)
  tab.press("e")
  wait_bars(0.5)
  entrance = Speaker.sing.calls[16..18].flat_map(call => call.args.notes)
  expect entrance.count(note => note.voice() == :hum) == 6
  expect entrance.all(note => ready.has(note))
}

test "everybody comes in on the bar's first step, whichever step before it they're called in" {
  set_time_limit(120s)
  (last, next, step) = each((4, 4, 0), (4, 4, 14), (4, 4, 15), (3, 3, 15))
  tab = open_looping(first_light(3, last))
  play_to_step(tab, step)
  tab.press("e")
  wait_bars(2.0 - F64(step) / 16.0)
  brood = saved_brood(tab)
  expect forecast(brood.ducklings).scenes[next].swimmers().size == 8
  expect steps_heard()[16..32] == steps_in(brood, [next])
  expect_steady_beat()
}

test "if the first step has begun to sound, they come in on the second, and the beat doesn't move"
    with Speaker = QuietSpeaker { is_in_time: false } {
  before = first_light(3, 4)
  tab = open_looping(before)
  play_to_step(tab, 15)
  tab.press("e")
  wait_bars(0.5)
  expect steps_heard()[16] == steps_in(before, [4])[0]
  expect steps_heard()[17..20] == steps_in(saved_brood(tab), [4])[1..4]
  expect_steady_beat()
}

test "a press while paused in a bar's last step sounds nothing" {
  tab = open_looping(first_light(3, 4))
  play_to_step(tab, 15)
  tab.click("Pause")
  tab.press("e")
  expect tab.is_disabled("Everybody in") and Speaker.sing_instead.calls.is_empty()
}

test "Jump next bar, early in a bar's last step, brings the duckling in on the first, on the beat" {
  set_time_limit(120s)
  (has_loop, step) = each((false, 4 + 31), (true, 63))
  tab = if has_loop { open_looping(first_light(3, 6)) } else { open_tab("/") }
  tab.set_frame_rate(1)
  tab.click(role(:tab, "Moss"))
  tab.click("Play")
  wait(100ms)
  wait_bars((F64(step) + 0.1) / 16.0)
  expect now_shown(tab).starts_with(if has_loop { "Bar 6 " } else { "Bar 2 " })
  tab.click("Jump next bar")
  expect tab.texts(css(".given")) == ["+3 in bar 3"]
  wait_bars(0.5)

  // A hum is a chord of three notes.
  entrance = steps_heard()[step + 1]
  voices: List<Voice> = [:marimba, :bass, :hum, :hum, :hum, :bells]
  expect entrance[..6].map(note => note.voice()) == voices.map(voice => some(voice))
  expect entrance[6..] == [:plop] and Set.of(entrance).size == 7
  expect_steady_beat()
}

// The ways in which Wren can be boosted into bar 23, which is also the suggestion.
type Way = button | key | lane | suggestion | everybody | key_and_everybody

fn boost_wren(tab: BrowserTab, way: Way) {
  match way {
    :button => tab.click("Jump next bar")
    :key => tab.press("j")
    :lane => click_at(tab, 23, Int(Name.wren))
    :suggestion => tab.click("Boost Wren by 1")
    :everybody => tab.press("e")
    :key_and_everybody => for key in ["j", "e"] { tab.press(key) }
  }
}

test "however a duckling is boosted into the next bar, that whole bar is heard, once and on the beat" {
  set_time_limit(120s)
  way = each(Way.all)
  (first, step) = each((22, 14), (22, 15), (23, 15))
  tab = open_looping(first_light(first, 23))
  tab.click(role(:tab, "Wren"))
  play_to_step(tab, step)
  boost_wren(tab, way)
  wait_bars(1.25)
  brood = saved_brood(tab)
  expect forecast(brood.ducklings).scenes[23].has_jumped(:wren)
  expect steps_heard()[16..32] == steps_in(brood, [23])
  expect_steady_beat()
}

test "however it's boosted, a first step that has begun to sound is left alone, as is the beat"
    with Speaker = QuietSpeaker { is_in_time: false } {
  set_time_limit(120s)
  before = first_light(22, 23)
  tab = open_looping(before)
  tab.click(role(:tab, "Wren"))
  play_to_step(tab, 15)
  boost_wren(tab, each(Way.all))
  wait_bars(1.25)
  after = saved_brood(tab)
  expect forecast(after.ducklings).scenes[23].has_jumped(:wren)
  expect steps_heard()[16..32] == steps_in(before, [23])[..1] + steps_in(after, [23])[1..]
  expect_steady_beat()
}

// Pip plays the hat on every step, and Moss is boosted into bar 3 to hum one chord.
fn hat_and_hum() -> Brood {
  brood_of(
    [
      Duckling { name: :pip, swim_bars: 8, voice: :drums, part: "7777777777777777" },
      Duckling { name: :moss, watches: [:wren], needs: 1, voice: :hum, part: "1..............." },
      Duckling { name: :wren, watches: [:moss], needs: 1 },
    ],
    [Boost { name: :moss, bar: 3, courage: 1 }],
    tempo: 70,
  )
}

test "taking back a boost silences a bar's first step, unless that has been cued" {
  (steps_into_bar_2, is_cued) = each((8.0, false), (15.1, true))
  tab = open_linked(hat_and_hum())
  tab.set_frame_rate(1)
  tab.click(role(:tab, "Moss"))
  tab.click("Play")
  wait(100ms + (Duration.from_float_seconds((20.0 + steps_into_bar_2) * 15.0 / 70.0) else 0s))
  expect now_shown(tab) == "Bar 2 1 in the pond"
  tab.click("Take back the boost in bar 3")
  wait(2s)
  expect now_shown(tab) == "Bar 3 1 in the pond"

  first_step = steps_heard()[4 + 2 * 16]
  if is_cued {
    expect first_step.size == 5 and first_step[0] == :hit(:hat) and first_step[4] == :plop
    expect first_step[1..4].all(note => note.voice() == :hum)
  } else {
    expect first_step == [:hit(:hat)]
  }
}
