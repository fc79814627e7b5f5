// The instruments that a duckling can sing as.
import json { Json }

// A voice that follows the chords is moved along the scale from bar to bar. A held note lasts until
// the next one, but no more than `held_steps`. The other voices ring and fade by themselves.
// `pan` runs from -1 in the left ear to 1 in the right.
pub table Voice | label: Str | octave: Int | follows_chords: Bool | held_steps: Int | pan: F64 {
  drums         | "Drums"    | 0           | false                | 0               | 0.0
  bass          | "Bass"     | -1          | true                 | 4               | 0.0
  hum           | "Hum"      | 0           | true                 | 16              | 0.0
  harp          | "Harp"     | 1           | true                 | 0               | -0.45
  marimba       | "Marimba"  | 1           | false                | 0               | 0.25
  quack         | "Quack"    | 0           | true                 | 2               | 0.5
  flute         | "Flute"    | 1           | false                | 6               | -0.25
  bells         | "Bells"    | 2           | false                | 0               | 0.4
  drips         | "Drips"    | 2           | false                | 0               | -0.5
}

pub Voice is Json

// The drums have one of these on each row, from the bottom up.
pub table Drum | label: Str {
  kick         | "Kick"
  tom          | "Tom"
  bongo        | "Bongo"
  snare        | "Snare"
  block        | "Block"
  shaker       | "Shaker"
  hat          | "Hat"
  splash       | "Splash"
}
