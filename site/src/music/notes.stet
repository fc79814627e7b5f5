// Turns the swimmers' parts into notes.
import ../rules/duckling { BarOrStart, Duckling }
import ./mood { Mood }
import ./part { Row, Step }
import ./voice { Drum, Voice }

// A plop is a duckling landing. `pitch` is a MIDI note number, and `steps` is how long it's held.
pub type Note = plop | hit(Drum) | tone(voice: Voice, pitch: Int, steps: Int)

// A plop is nobody's.
pub fn Note.voice(self) -> Voice? {
  match self {
    :plop => none
    :hit(_) => :drums
    :tone(voice, ..) => voice
  }
}

// What a duckling sings on one step of a bar in which it swims.
pub fn of(duckling: Duckling, mood: Mood, bar: BarOrStart, step: Step) -> List<Note> {
  // It sings on every step that has a mark, on no other, and only in its own voice.
  claim result.is_empty() == (duckling.part[step] == '.')
  claim every note in result { note.voice() == duckling.voice }
  claim never panics

  row = part.row_at(duckling.part, step) else return []
  voice = duckling.voice
  if voice == :drums { return [:hit(Drum.all[row - 1])] }

  degree = row - 1 + if voice.follows_chords { mood.chord_in(bar) } else { 0 }
  steps = min(part.room_after(duckling.part, step), voice.held_steps)
  stack: List<Int> = if voice == :hum { [0, 3, 7] } else { [0] }
  stack.map(above => :tone(voice, mood.pitch(degree + above) + 12 * voice.octave, steps))
}

const letters: List<Text> = ["C", "C♯", "D", "D♯", "E", "F", "F♯", "G", "G♯", "A", "A♯", "B"]

// A row's name, as it sounds in the first bar.
pub fn row_label(voice: Voice, mood: Mood, row: Row) -> Text {
  if voice == :drums { return Drum.all[row - 1].label }
  pitch = mood.pitch(row - 1) + 12 * voice.octave
  "{letters[pitch % 12]}{pitch / 12 - 1}"
}

// From -1 in the left ear to 1 in the right.
pub fn Note.pan(self) -> F64 {
  if self is :tone(voice, ..) { voice.pan } else { 0.0 }
}
