import test_tabs { becomes_true, open_tab }

with test_tabs

// The first brood plays at 112 beats a minute.
const samples_in_a_bar = 32_000 * 240 / 112

// The loudest of the left channel's samples in a bar, out of 32767.
fn peak(wav: [u8], bar: Int) -> Int {
  var loudest = 0
  for at in (bar - 1) * samples_in_a_bar..bar * samples_in_a_bar {
    sample = i16.wrap(wav.le16(44 + 4 * at) else break)
    loudest = max(loudest, Int(sample).abs())
  }

  loudest
}

test "the recording builds and collapses with the song, and never clips" {
  set_time_limit(120s)
  tab = open_tab("/")
  tab.set_frame_rate(2)
  tab.click("Download the song")
  expect becomes_true(60s, () => tab.downloads().size == 1)
  wav = tab.downloads()[0].body
  expect wav.starts_with("RIFF") and wav.le32(40) == u32(wav.size - 44)

  // There are 25 bars, and three seconds for the echo.
  expect (wav.size - 44) / 4 == 25 * 32_000 * 240 / 112 + 96_000
  peaks = List.filled_by(27, at => peak(wav, at + 1))
  expect peaks[..25].all(level => 2000 < level < 32_000)
  expect peaks[7] > 2 * peaks[12] and peaks[26] < 100
}

test "a silent song can't be downloaded" {
  tab = open_tab("/")
  tab.click("Take back the boost in bar 1")
  expect tab.is_disabled("Download the song")
}
