import test_tabs { css, open_tab, wait }
import ../helpers/chart { bars_across, click_at, drawn_lane }
import ../helpers/hearing { QuietSpeaker, start_playing, steps_cued, steps_in }
import ../helpers/page { now_shown, open_brood, open_linked }
import ../rules/duckling { Boost }
import ../rules/presets { Preset }
import ../rules/song { forecast }

with test_tabs, Speaker = QuietSpeaker {}

test "nothing moves or sounds until Play is pressed" {
  tab = open_tab("/")
  wait(3s)
  expect now_shown(tab) == "Ready 0 in the pond"
  expect Speaker.sing.calls.is_empty()
}

test "the bars go by at the tempo, and the playhead with them" {
  tab = start_playing()
  wait(4900ms)
  expect now_shown(tab) == "Bar 2 2 in the pond"
  wait(50ms)
  expect now_shown(tab) == "Bar 3 3 in the pond"
  expect bars_across(tab, ".playhead", "x1")[0].is_near(2.0, 0.02)
}

test "only the swimmers sing, each step once and evenly" {
  _ = start_playing()
  wait(4s)
  sung = Speaker.sing.calls.map(call => call.args)
  expect sung[..4].all(step => step.notes.is_empty())
  expect sung[4].notes == [:tone(:marimba, 65, 0), :plop]
  expect sung[5].notes.is_empty()
  expect sung[6].notes == [:tone(:marimba, 69, 0)]
  expect sung[20].notes == [:tone(:marimba, 65, 0), :tone(:bass, 38, 3), :plop]
  for at in 1..sung.size {
    expect (sung[at].due - sung[at - 1].due).is_near(15.0 / 112.0, 0.0001)
  }
}

test "every step is cued in turn, and the voices in each bar are those of the lanes' swimmers" {
  set_time_limit(120s)
  preset = each(Preset.all)
  brood = preset.brood()
  tab = open_tab("/")
  open_brood(tab, preset.label)
  tab.set_frame_rate(1)
  tab.click("Play")

  // The beat before bar 1, and then 26 bars, which is the whole of First light.
  wait(1m * (1 + 26 * 4) / brood.tempo + 100ms)
  sung = steps_cued()
  song = forecast(brood.ducklings)
  for at, notes in sung { expect notes == score.notes_at(brood, song, opening + at) }

  // In these broods, no two ducklings have the same voice.
  bars = sung[4..4 + 26 * 16].chunks(16).map(bar => bar.flat_map(notes => notes))
  for duckling in brood.ducklings {
    lane = drawn_lane(tab, duckling.name.name)
    for at, notes in bars {
      expect notes.any(note => note.voice() == duckling.voice) == (lane[at] is 'J' | 's')
    }
  }
}

test "a pause hushes the sound and keeps the place" {
  tab = start_playing()
  wait(3s)
  hushes = Speaker.hush.calls.size
  tab.click("Pause")
  cued = Speaker.sing.calls.size
  wait(10s)
  expect Speaker.sing.calls.size == cued and Speaker.hush.calls.size == hushes + 1
  expect now_shown(tab) == "Bar 2 2 in the pond"
  tab.click("Play")
  wait(2200ms)
  expect now_shown(tab) == "Bar 3 3 in the pond"
}

test "playing stops after a stall, and Play then starts again" {
  tab = start_playing()
  wait(70s)
  expect now_shown(tab) == "Bar 26 0 in the pond"
  tab.click("Play")
  wait(1s)
  expect now_shown(tab) == "Bar 1 1 in the pond"
}

test "playing goes on through a lull, and stops once the pond is empty for good" {
  set_time_limit(120s)
  var brood = Preset.first_light.brood()
  brood.boost(Boost { name: :wren, bar: 143, courage: 1 })
  tab = open_linked(brood)
  tab.set_frame_rate(1)
  for _ in 0..25 { tab.press(".") }
  tab.click("Play")
  wait(1m * 4 * (143 - 25) / 112 + 1s)
  expect now_shown(tab) == "Bar 143 1 in the pond" and tab.is_visible("Pause")
  expect tab.attribute(css(".pond"), "aria-label") == "In the pond: Wren"

  last_sound = forecast(brood.ducklings).last_bar_with_sound()
  for _ in 143..last_sound { tab.press(".") }
  wait(10s)
  expect now_shown(tab) == "Bar {last_sound + 1} 0 in the pond" and tab.is_visible("Play")
}

test "a song that goes on is played to the last step of bar 480, and no further" {
  set_time_limit(120s)
  tab = open_tab("/")
  open_brood(tab, "Round the pond")
  tab.set_frame_rate(1)
  for _ in 0..22 { tab.click("Later bars") }

  // That's the ruler, above the last of the forty bars in view.
  click_at(tab, 40, -1)
  tab.click("Play")
  wait(3s)
  expect now_shown(tab).starts_with("Bar 480 ") and tab.is_visible("Play")
  expect steps_cued() == steps_in(Preset.round.brood(), [480])
}

test "stepping through the bars works while playing, and stops at the start" {
  tab = start_playing()
  for _ in 0..8 { tab.click("Next bar") }
  wait(1s)
  expect now_shown(tab) == "Bar 8 8 in the pond"
  tab.click("Back to the start")
  tab.click("Previous bar")
  expect now_shown(tab) == "Ready 0 in the pond"
}
