// Mixes a song down to samples, and writes those as a WAV file.
import math { pi }
import ../rules/brood { Brood }
import ../rules/song { Song, forecast }
import ./notes { Note }
import ./part { steps }
import ./score
import ./synth { sample_rate }

// A song that goes on is cut off here.
pub const most_bars = 64

// This many seconds at the end leave room for the last notes and their echo.
const tail = 3.0

// No sample in a file is louder than this, out of 1.
const ceiling = 0.97

pub data Stereo { left: List<F32>, right: List<F32> } where left.size == right.size

// Whether anybody swims before the recording is cut off.
pub fn has_music(song: Song) -> Bool { song.scenes[1..=most_bars].any(scene => scene.has_sound()) }

pub fn mix(brood: Brood) -> Stereo {
  song = forecast(brood.ducklings)
  step_seconds = score.step_seconds(brood.tempo)
  length = min(song.last_bar_with_sound(), most_bars) * steps
  size = samples_in(F64(length) * step_seconds + tail)
  var left = List.filled(size, F32(0.0)), right = List.filled(size, F32(0.0))
  var sounds = Map<Note, List<F32>>()
  for step in 0..length {
    start = samples_in(F64(step) * step_seconds)
    for note in score.notes_at(brood, song, steps + step) {
      if not sounds.has(note) { sounds[note] = synth.render(note, step_seconds) }
      sound = sounds.get(note) else panic("the note has just been rendered")
      angle = (note.pan() + 1.0) * pi / 4.0
      add(edit left[start..], sound, F32(angle.cos()))
      add(edit right[start..], sound, F32(angle.sin()))
    }
  }

  Stereo { left, right }
}

fn samples_in(seconds: F64) -> Size { (seconds * F64(sample_rate)).to_int_clamped(0, 1 << 30) }

fn add(edit track: [F32], sound: [F32], level: F32) {
  for at in 0..min(track.size, sound.size) { track[at] += level * sound[at] }
}

// The samples are written as 16-bit numbers.
pub fn Stereo.wav(self) -> List<u8> {
  data_size = u32(4 * @left.size)
  var file = List<u8>()
  file.extend("RIFF")
  file.put_le32(36 + data_size)
  file.extend("WAVEfmt ")
  file.put_le32(16)  // The size of the format's description.
  file.put_le16(1)   // Plain samples, with no compression.
  file.put_le16(2)   // Channels.
  file.put_le32(sample_rate)
  file.put_le32(4 * sample_rate)  // Bytes a second.
  file.put_le16(4)                // Bytes for a pair of samples.
  file.put_le16(16)               // Bits for one sample.
  file.extend("data")
  file.put_le32(data_size)

  // Many voices in unison can get past the limiter, and then the whole song is turned down.
  level = ceiling / max(ceiling, max(peak(@left), peak(@right)))
  for at, sample in @left {
    file.put_le16(as_16_bits(level * F64(sample)))
    file.put_le16(as_16_bits(level * F64(@right[at])))
  }

  file
}

fn peak(samples: [F32]) -> F64 {
  var loudest = 0.0
  for sample in samples { loudest = max(loudest, F64(sample).abs()) }
  loudest
}

fn as_16_bits(sample: F64) -> u16 { u16.wrap((sample * 32767.0).to_int_clamped(-32767, 32767)) }
