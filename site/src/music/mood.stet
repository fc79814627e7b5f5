// The time of day sets the key, and the colors of the picture.
import json { Json }

// `root` is a MIDI note number.
pub table Mood | label: Str | root: Int {
  morning      | "Morning"  | 53
  dusk         | "Dusk"     | 52
  night        | "Night"    | 54
}

pub Mood is Json

// Each scale has five notes, so that any parts can be sung together.
table scale(mood: Mood) -> [Int; 5] {
  :morning => [0, 2, 4, 7, 9]
  :dusk    => [0, 3, 5, 7, 10]
  :night   => [0, 2, 3, 7, 8]
}

table chords(mood: Mood) -> [Int; 4] {
  :morning => [0, -1, 1, -2]
  :dusk    => [0, 1, -1, 2]
  :night   => [0, 0, -1, -2]
}

// The MIDI note that's this many notes of the scale above the root.
pub fn Mood.pitch(self, degree: Int) -> Int {
  @root + 12 * degree.floor_div(5) + scale(self)[degree.floor_mod(5)]
}

// How far along the scale a bar's chord is from the root.
pub fn Mood.chord_in(self, bar: Int) -> Int { chords(self)[(bar - 1).floor_mod(4)] }
