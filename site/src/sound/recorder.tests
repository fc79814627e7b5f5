import test_tabs { becomes_true, open_tab }
import ../music/part { Part }
import ../music/voice { Voice }
import ../rules/duckling { Boost, Duckling, Name }
import ../rules/link
import ../rules/presets { Preset }

with test_tabs

// The first brood plays at 112 beats a minute.
const samples_in_a_bar = 32_000 * 240 / 112

// The loudest of the left channel's samples in a bar, out of 32767.
fn peak(wav: [u8], bar: Int) -> Int {
  var loudest = 0
  for at in (bar - 1) * samples_in_a_bar..bar * samples_in_a_bar {
    sample = i16.wrap(wav.le16(44 + 4 * at) else break)
    loudest = max(loudest, Int(sample).abs())
  }

  loudest
}

test "the recording builds and collapses with the song, and never clips" {
  set_time_limit(120s)
  tab = open_tab("/")
  tab.set_frame_rate(2)
  tab.click("Download the song")
  expect becomes_true(60s, () => tab.downloads().size == 1)
  wav = tab.downloads()[0].body
  expect wav.starts_with("RIFF") and wav.le32(40) == u32(wav.size - 44)

  // There are 25 bars, and three seconds for the echo.
  expect (wav.size - 44) / 4 == 25 * 32_000 * 240 / 112 + 96_000
  peaks = List.filled_by(27, at => peak(wav, at + 1))

  // This is under the file's ceiling, so the limiter has been enough by itself.
  expect peaks[..25].all(level => 2000 < level < 31_000)
  expect peaks[7] > 2 * peaks[12] and peaks[26] < 100
}

// All eight sing the same part in bars 1 and 2, so that their sounds add up as far as they can.
fn unison(voice: Voice, part: Part) -> Brood {
  ducklings = Name.all.map(name => Duckling {
    name,
    watches: copy Name.all,
    needs: 1,
    swim_bars: 2,
    voice,
    part,
  })

  var brood = Brood([ducklings[0]], :morning, 160)
  for _ in 0..2 {
    for duckling in ducklings { brood.put(duckling) }
  }

  for name in Name.all { brood.boost(Boost { name, bar: 1, courage: 1 }) }
  brood
}

test "a recording of eight in unison doesn't clip either" {
  set_time_limit(120s)
  tab = open_tab("/#{link.write(unison(each(Voice.quack, Voice.drums), "1111111111111111"))}")
  tab.set_frame_rate(2)
  tab.click("Download the song")
  expect becomes_true(60s, () => tab.downloads().size == 1)
  levels = tab.downloads()[0].body[44..]
    .chunks(2)
    .map(sample => Int(i16.wrap(sample.le16(0) else 0)).abs())
  expect 20_000 < (levels.max() else 0) < 32_000
}

test "a silent song can't be downloaded" {
  tab = open_tab("/")
  tab.click("Take back the boost in bar 1")
  expect tab.is_disabled("Download the song")
}

test "a song that begins too late to be recorded can't be downloaded" {
  tab = open_tab("/")
  tab.click("Take back the boost in bar 1")
  for _ in 0..70 { tab.press(".") }
  tab.click("Jump next bar")
  expect tab.is_disabled("Download the song")
}

test "a song can be downloaded exactly when its recording has a sound in it" {
  set_time_limit(120s)
  var brood = Preset.first_light.brood(), pip = copy brood.ducklings[0]
  pip.boosts = Map()
  brood.put(pip)
  brood.boost(Boost { name: :pip, bar: each(1, 63, 64, 65, 480), courage: 1 })
  tab = open_tab("/#{link.write(brood)}")
  has_sound = recording.mix(brood).left.any(sample => sample != 0.0)
  expect tab.is_enabled("Download the song") == has_sound
}
