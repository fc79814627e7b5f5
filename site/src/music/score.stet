// What's heard at each step of a song. A position counts steps from the start of bar 0.
import ../rules/brood { Brood }
import ../rules/duckling { Bar, BarOrStart, last_bar }
import ../rules/song { Song }
import ../rules/stretch { Stretch }
import ./notes { Note }
import ./part { steps }

pub const last_position = (last_bar + 1) * steps - 1

pub type Position = Int where 0 <= it <= last_position

// Playing begins one beat before bar 1, which gives the first duckling time to fall.
pub const opening: Position = steps - 4

pub fn step_seconds(tempo: Int) -> F64 { 15.0 / F64(tempo) }

pub fn notes_at(brood: Brood, song: Song, position: Position) -> List<Note> {
  claim never panics

  (bar, step) = (position / steps, position % steps)
  scene = song.scenes[bar]
  swimmers = brood.ducklings.filter(duckling => scene.is_swimming(duckling.name))
  var heard = swimmers.flat_map(duckling => notes.of(duckling, brood.mood, bar, step))
  if step == 0 and scene.has_jump() { heard.push(:plop) }
  heard
}

// The bar that's heard after this one. `looped` is the passage while Loop is on, and else none.
pub fn bar_after(bar: BarOrStart, looped: Stretch?) -> Bar? {
  if looped is some(passage) and not passage.first <= bar < passage.last { return passage.first }
  Bar.of(bar + 1)
}

// The step that's heard after this one. There's none when the day is over.
pub fn step_after(position: Position, looped: Stretch?) -> Position? {
  if position % steps < steps - 1 { return position + 1 }
  (try bar_after(position / steps, looped)) * steps
}

// So many of the steps that are heard after this one, or as many as the day has left.
pub fn steps_after(position: Position, looped: Stretch?, count: Size) -> List<Position> {
  var found = List<Position>()
  for _ in 0..count {
    found.push(step_after(found.last() else position, looped) else break)
  }

  found
}

// Playing stops one silent bar after a song dies out, or else when the day is over.
pub fn stopping_point(dies_out_after: BarOrStart?) -> Position {
  if dies_out_after is some(last_sound) {
    min((last_sound + 2) * steps - 1, last_position)
  } else {
    last_position
  }
}
