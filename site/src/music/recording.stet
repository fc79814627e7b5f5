// Mixes a song down to samples, and writes those as a WAV file.
import math { pi }
import ../rules/brood { Brood }
import ../rules/song { Song, forecast }
import ../rules/stretch { Stretch }
import ./notes { Note }
import ./part { steps }
import ./score
import ./synth { sample_rate }

// With no passage, a song that goes on is cut off here.
pub const most_bars = 64

// A passage is cut off after this many of its bars.
pub const most_passage_bars = 160

// This many seconds at the end leave room for the last notes and their echo.
const tail = 3.0

// No sample in a file is louder than this, out of 1.
const ceiling = 0.97

pub data Stereo { left: List<F32>, right: List<F32> } where left.size == right.size

// The bars that a recording holds.
pub fn bars(song: Song, passage: Stretch?) -> Stretch {
  claim if passage is some(picked) {
    result.first == picked.first and result.size() == min(picked.size(), 160)
  } else {
    result.first == 1
      and result.last <= 64
      and (song.last_bar_with_sound() == 0 or result.last == min(song.last_bar_with_sound(), 64))
  }

  picked = passage
    else return Stretch { first: 1, last: song.last_bar_with_sound().clamp(1, most_bars) }
  Stretch { ..picked, last: min(picked.last, picked.first + most_passage_bars - 1) }
}

// Whether anybody swims in the bars that a recording holds.
pub fn has_music(song: Song, passage: Stretch?) -> Bool {
  held = bars(song, passage)
  song.scenes[held.first..=held.last].any(scene => scene.has_sound())
}

// The notes of each step of a recording.
fn notes_held(brood: Brood) -> List<List<Note>> {
  // It has each step of its bars once, in order, just as the whole song does.
  spec whole = forecast(brood.ducklings)
  spec wanted = bars(whole, brood.passage)
  claim result.size == wanted.size() * steps
  claim every bar in wanted.first..=wanted.last {
    every step in 0..steps {
      result[(bar - wanted.first) * steps + step]
        == score.notes_at(brood, whole, bar * steps + step)
    }
  }

  song = forecast(brood.ducklings)
  held = bars(song, brood.passage)
  List.filled_by(
    held.size() * steps,
    step => score.notes_at(brood, song, held.first * steps + step),
  )
}

pub fn mix(brood: Brood) -> Stereo {
  sung = notes_held(brood)
  step_seconds = score.step_seconds(brood.tempo)
  size = samples_in(F64(sung.size) * step_seconds + tail)
  var left = List.filled(size, F32(0.0)), right = List.filled(size, F32(0.0))
  var sounds = Map<Note, List<F32>>()
  for step, heard in sung {
    start = samples_in(F64(step) * step_seconds)
    for note in heard {
      if not sounds.has(note) { sounds[note] = synth.render(note, step_seconds) }
      sound = sounds.get(note) else panic("the note has just been rendered")
      angle = (note.pan() + 1.0) * pi / 4.0
      add(edit left[start..], sound, F32(angle.cos()))
      add(edit right[start..], sound, F32(angle.sin()))
    }
  }

  Stereo { left, right }
}

fn samples_in(seconds: F64) -> Size { (seconds * F64(sample_rate)).to_int_clamped(0, 1 << 30) }

fn add(edit track: [F32], sound: [F32], level: F32) {
  for at in 0..min(track.size, sound.size) { track[at] += level * sound[at] }
}

// The samples are written as 16-bit numbers.
pub fn Stereo.wav(self) -> List<u8> {
  data_size = u32(4 * @left.size)
  var file = List<u8>()
  file.extend("RIFF")
  file.put_le32(36 + data_size)
  file.extend("WAVEfmt ")
  file.put_le32(16)  // The size of the format's description.
  file.put_le16(1)   // Plain samples, with no compression.
  file.put_le16(2)   // Channels.
  file.put_le32(sample_rate)
  file.put_le32(4 * sample_rate)  // Bytes a second.
  file.put_le16(4)                // Bytes for a pair of samples.
  file.put_le16(16)               // Bits for one sample.
  file.extend("data")
  file.put_le32(data_size)

  // Many voices in unison can get past the limiter, and then the whole song is turned down.
  level = ceiling / max(ceiling, max(peak(@left), peak(@right)))
  for at, sample in @left {
    file.put_le16(as_16_bits(level * F64(sample)))
    file.put_le16(as_16_bits(level * F64(@right[at])))
  }

  file
}

fn peak(samples: [F32]) -> F64 {
  var loudest = 0.0
  for sample in samples { loudest = max(loudest, F64(sample).abs()) }
  loudest
}

fn as_16_bits(sample: F64) -> u16 { u16.wrap((sample * 32767.0).to_int_clamped(-32767, 32767)) }
