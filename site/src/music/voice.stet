// The instruments that a duckling can sing as.
import json { Json }

// A voice that follows the chords is moved along the scale from bar to bar. A held note lasts until
// the next one, but no more than `held_steps`. The other voices ring and fade by themselves.
pub table Voice | label: Str | octave: Int | follows_chords: Bool | held_steps: Int {
  drums         | "Drums"    | 0           | false                | 0
  bass          | "Bass"     | -1          | true                 | 4
  hum           | "Hum"      | 0           | true                 | 16
  harp          | "Harp"     | 1           | true                 | 0
  marimba       | "Marimba"  | 1           | false                | 0
  quack         | "Quack"    | 0           | true                 | 2
  flute         | "Flute"    | 1           | false                | 6
  bells         | "Bells"    | 2           | false                | 0
  drips         | "Drips"    | 2           | false                | 0
}

pub Voice is Json

// The drums have one of these on each row, from the bottom up.
pub table Drum | label: Str {
  kick         | "Kick"
  tom          | "Tom"
  bongo        | "Bongo"
  snare        | "Snare"
  block        | "Block"
  shaker       | "Shaker"
  hat          | "Hat"
  splash       | "Splash"
}
