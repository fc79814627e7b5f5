import test_tabs { BrowserTab, becomes_true, css, open_tab, wait }
import ../helpers/page { enter, open_brood, open_linked, pick }
import ../helpers/songs { brood_of }
import ../music/part { Part }
import ../music/voice { Voice }
import ../rules/duckling { Boost, Duckling, Name }
import ../rules/presets { Preset }

with test_tabs

// The first brood plays at 112 beats a minute.
const samples_in_a_bar = 32_000 * 240 / 112

// The loudest of the left channel's samples in a bar, out of 32767.
fn peak(wav: [u8], bar: Int) -> Int {
  var loudest = 0
  for at in (bar - 1) * samples_in_a_bar..bar * samples_in_a_bar {
    sample = i16.wrap(wav.le16(44 + 4 * at) else break)
    loudest = max(loudest, Int(sample).abs())
  }

  loudest
}

test "the recording builds and collapses with the song, and never clips" {
  set_time_limit(120s)
  tab = open_tab("/")
  tab.set_frame_rate(2)
  tab.click("Download the song")
  expect becomes_true(60s, () => tab.downloads().size == 1)
  wav = tab.downloads()[0].body
  expect wav.starts_with("RIFF") and wav.le32(40) == u32(wav.size - 44)

  // There are 25 bars, and three seconds for the echo.
  expect (wav.size - 44) / 4 == 25 * 32_000 * 240 / 112 + 96_000
  peaks = List.filled_by(27, at => peak(wav, at + 1))

  // This is under the file's ceiling, so the limiter has been enough by itself.
  expect peaks[..25].all(level => 2000 < level < 31_000)
  expect peaks[7] > 2 * peaks[12] and peaks[26] < 100
}

// All eight sing the same part in bars 1 and 2, so that their sounds add up as far as they can.
fn unison(voice: Voice, part: Part) -> Brood {
  ducklings = Name.all.map(name => Duckling {
    name,
    watches: copy Name.all,
    needs: 1,
    swim_bars: 2,
    voice,
    part,
  })

  brood_of(ducklings, Name.all.map(name => Boost { name, bar: 1, courage: 1 }), tempo: 160)
}

test "a recording of eight in unison doesn't clip either" {
  set_time_limit(120s)
  tab = open_linked(unison(each(Voice.quack, Voice.drums), "1111111111111111"))
  tab.set_frame_rate(2)
  tab.click("Download the song")
  expect becomes_true(60s, () => tab.downloads().size == 1)
  levels = tab.downloads()[0].body[44..]
    .chunks(2)
    .map(sample => Int(i16.wrap(sample.le16(0) else 0)).abs())
  expect 20_000 < (levels.max() else 0) < 32_000
}

test "a silent song can't be downloaded" {
  tab = open_tab("/")
  tab.click("Take back the boost in bar 1")
  expect tab.is_disabled("Download the song")
}

test "a song that begins too late to be recorded can't be downloaded" {
  tab = open_tab("/")
  tab.click("Take back the boost in bar 1")
  for _ in 0..70 { tab.press(".") }
  tab.click("Jump next bar")
  expect tab.is_disabled("Download the song")
}

test "a song can be downloaded exactly when its recording has a sound in it" {
  set_time_limit(120s)
  var brood = Preset.first_light.brood(), pip = copy brood.ducklings[0]
  pip.boosts = Map()
  brood.put(pip)
  brood.boost(Boost { name: :pip, bar: each(1, 63, 64, 65, 480), courage: 1 })
  tab = open_linked(brood)
  has_sound = recording.mix(brood).left.any(sample => sample != 0.0)
  expect tab.is_enabled("Download the song") == has_sound
}

fn tip(tab: BrowserTab) -> Text? { tab.attribute("Download the song", "data-tip") }

fn seconds_downloaded(tab: BrowserTab) -> Text {
  earlier = tab.downloads().size
  tab.set_frame_rate(2)
  tab.click("Download the song")

  // A long recording takes real seconds, in which any amount of the page's time may go by. So this
  // waits for as long as the button is busy, up to the test's own limit.
  while tab.attribute("Download the song", "aria-busy") == "true" { wait(1s) }
  expect tab.downloads().size == earlier + 1
  (F64(tab.downloads()[earlier].body.size - 44) / 4.0 / 32_000.0).to_fixed(1)
}

test "a download holds the passage, with its silent bars, and the song again once that's cleared" {
  set_time_limit(120s)
  tab = open_tab("/")
  pick(tab, 12, 14)
  expect tip(tab) == "Download bars 12 to 14 as a WAV file" and seconds_downloaded(tab) == "9.4"
  pick(tab, 24, 31)
  expect seconds_downloaded(tab) == "20.1"
  tab.click("Clear the passage")
  expect tip(tab) == "Download up to 64 bars as a WAV file" and seconds_downloaded(tab) == "56.6"
}

test "a passage can be downloaded only if somebody swims in the bars that would be held" {
  var brood = Preset.first_light.brood()
  brood.boost(Boost { name: :wren, bar: 200, courage: 1 })
  tab = open_linked(brood)
  for (first, last, is_enabled) in [
    (25, 40, true), (30, 40, false), (40, 480, false), (41, 480, true), (200, 200, true),
  ] {
    pick(tab, first, last)
    expect tab.is_enabled("Download the song") == is_enabled
  }

  expect tip(tab) == "Download bar 200 as a WAV file"
}

test "after one suggestion, all 142 bars can be downloaded" {
  set_time_limit(240s)
  tab = open_tab("/")
  tab.click(css("button.boost"))
  pick(tab, 1, 142)
  expect seconds_downloaded(tab) == "307.3"
}

test "a download of a longer passage has its first 160 bars, which the tip names" {
  set_time_limit(240s)
  tab = open_tab("/")
  for _ in 0..2 { tab.click(css("button.boost")) }
  pick(tab, 61, 480)
  expect tip(tab) == "Download bars 61 to 220 as a WAV file" and seconds_downloaded(tab) == "345.9"
}

test "a download of the day's last four bars has just those, at the brood's tempo" {
  set_time_limit(120s)
  tab = open_tab("/")
  open_brood(tab, "Night tide")
  enter(tab, "From bar", "477")
  expect seconds_downloaded(tab) == "13.9"
}

test "with no passage, a download of a song that goes on has its first 64 bars" {
  set_time_limit(120s)
  tab = open_tab("/")
  open_brood(tab, "Round the pond")
  expect seconds_downloaded(tab) == "131.0"
}
