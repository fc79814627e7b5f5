// Makes up parts that suit a voice.
import random { Rng }
import ./part { Part, rows }
import ./voice { Voice }

// Each rhythm is half a bar, with an x for a note.
const calm: List<Text> = ["x.......", "x.....x.", "x...x...", "x..x...."]
const lively: List<Text> = ["x.x.x..x", "x..x..x.", "x.xx..x.", "x.x.x.x.", "x..x.xx."]
const off_beat: List<Text> = ["..x...x.", "..x..x..", "...x..x.", "..x.x.x."]

// A beat is put together from a first half and a second.
const drum_openings: List<Text> = ["1.7.4.7.", "1.6.5.61", "1..14.7.", "1.764.76", "1.6.3.6."]
const drum_endings: List<Text> = ["1.1.4.76", "1.7.4.77", ".61.5.63", "1.7.4.32", "1.6.4.8."]

// These rows hold a chord's root, fifth and octave, which fit under any tune.
const chord_rows: List<Int> = [1, 1, 4, 4, 6]

pub fn compose(voice: Voice, edit rng: Rng) -> Part {
  match voice {
    :drums => Part(pick(drum_openings, edit rng) + pick(drum_endings, edit rng))
    :hum => Part("1......." + pick(["........", "....4...", "1......."], edit rng))
    :bass => Part("1" + on_the_chord(rhythm(lively, edit rng), edit rng)[1..])
    :quack => on_the_chord(rhythm(off_beat, edit rng), edit rng)
    :flute | :bells => melody(rhythm(calm, edit rng), edit rng)
    :harp | :marimba => melody(rhythm(lively, edit rng), edit rng)
    :drips => melody(rhythm(off_beat, edit rng), edit rng)
  }
}

fn pick(choices: [Text], edit rng: Rng) -> Text { choices[rng.below(choices.size)] }

fn rhythm(halves: [Text], edit rng: Rng) -> Text { pick(halves, edit rng) + pick(halves, edit rng) }

fn on_the_chord(beats: Str, edit rng: Rng) -> Part {
  var marks = ""
  for beat in beats.bytes {
    marks.add(if beat == 'x' { "{chord_rows[rng.below(chord_rows.size)]}" } else { "." })
  }

  Part(marks)
}

// The tune wanders by small steps, and turns back at the top and the bottom.
fn melody(beats: Str, edit rng: Rng) -> Part {
  var marks = "", row = 3 + rng.below(4)
  for beat in beats.bytes {
    if beat == 'x' {
      leap = [-2, -1, 1, 2][rng.below(4)]
      row += if 1 <= row + leap <= rows { leap } else { -leap }
    }

    marks.add(if beat == 'x' { "{row}" } else { "." })
  }

  Part(marks)
}
