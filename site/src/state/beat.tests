// The beat, through changes and hold-ups. The player, the cue and the metronome keep it together.
import test_tabs { wait }
import ../helpers/hearing {
  QuietSpeaker, expect_even, expect_steady_beat, start_playing, steps_cued, steps_in,
}
import ../helpers/page { now_shown, open_linked, saved_brood }
import ../helpers/songs { brood_of }
import ../music/notes { Note }
import ../music/score { opening }
import ../rules/brood { Brood }
import ../rules/duckling { Boost, Duckling }
import ../rules/presets { Preset }
import ../rules/song { forecast }
import ../sound/metronome { Metronome }
import ../sound/speaker { Speaker }

with test_tabs, Speaker = QuietSpeaker {}

test "the beat stays even while rules are changed, and each change is heard from the next cue" {
  set_time_limit(120s)
  tab = start_playing()
  var brood = Preset.first_light.brood()
  var expected = List<List<Note>>()
  for at, label in [
    "Rests 1 bar", "Swims 1 bar", "Undo", "Dusk", "Needs 0 swimmers", "Watches Moss", "Undo",
  ] {
    // The changes fall at different points in a step.
    wait(700ms + 31ms * at)
    song = forecast(brood.ducklings)
    while expected.size < Speaker.sing.calls.size {
      expected.push(score.notes_at(brood, song, opening + expected.size))
    }

    tab.click(label)
    brood = saved_brood(tab)
  }

  expect expected.size > 40 and steps_cued() == expected
  expect_steady_beat()
  expect Speaker.hush.calls.size == 1
}

test "a new tempo takes over from the step that has been cued, with no step lost" {
  tab = start_playing()
  wait(1s)
  cued = Speaker.sing.calls.size
  tab.type("Tempo", "70")
  tab.press("tab")
  wait(2s)
  sung = Speaker.sing.calls.map(call => call.args)
  times = sung.map(step => step.due)
  expect_even(times[..cued], 112.0)
  expect_even(times[cued - 1..], 70.0)
  expect sung.size == cued + 10 and sung[cued..].all(step => step.step_seconds == 15.0 / 70.0)
  expect sung[14].notes == [:tone(:marimba, 74, 0)]
}

// Its time passes only in waits, and the page is held up after each by the next of `holds_ms`.
data LateMetronome { holds_ms: List<u16>, time: F64 = 0.0 }

LateMetronome is Metronome {
  fn now(self) -> F64 { @time }

  fn wait_until(edit self, time: F64) -> Metronome.wait_until {
    hold = if @holds_ms.is_empty() { 0 } else { @holds_ms.remove(0) }
    @time = max(@time, time) + F64(hold) / 1000.0
    :woke
  }
}

// A step lasts 125 ms. Pip sings on every step of bar 1, and the song ends after bar 2.
fn short_song() -> Brood {
  brood_of(
    [
      Duckling { name: :pip, watches: [:otis], needs: 1, swim_bars: 1, part: "1234567887654321" },
      Duckling { name: :otis, watches: [:fen], needs: 1 },
      Duckling { name: :fen, watches: [:otis], needs: 1 },
    ],
    [Boost { name: :pip, bar: 1, courage: 1 }],
    tempo: 120,
  )
}

// Plays the short song through, and gives the time of each step in milliseconds.
fn play_short_song() -> List<Int> {
  brood = short_song()
  tab = open_linked(brood)
  tab.set_frame_rate(1)
  tab.click("Play")
  wait(1s)
  expect now_shown(tab) == "Bar 2 0 in the pond" and tab.is_visible("Play")

  // However it was held up, no step is left out or sung twice.
  expect steps_cued() == steps_in(brood, [0, 1, 2])[opening..]
  Speaker.sing.calls.map(call => (1000.0 * call.args.due).round().to_int_clamped())
}

test "a hold-up that's shorter than a step doesn't move the beat"
    with Metronome = LateMetronome { holds_ms: [0, 124, 60, 0, 0, 124, 124] } {
  expect play_short_song() == List.filled_by(36, at => 100 + 125 * at)
}

test "after a long hold-up, the song goes on at once from where it was, at its tempo"
    with Metronome = LateMetronome { holds_ms: [0, 0, 0, 0, 0, 60_000] } {
  times = play_short_song()
  expect times[..6] == [100, 225, 350, 475, 600, 725]
  expect times[6..] == List.filled_by(30, at => 60_725 + 125 * at)
}

test "one hold-up after another never makes the song rush"
    with Metronome = LateMetronome { holds_ms: [200, 125, 126, 0, 300, 300, 100] } {
  times = play_short_song()
  expect times[..7] == [100, 300, 425, 551, 676, 976, 1276]
  expect times[7..] == List.filled_by(29, at => 1401 + 125 * at)
}
