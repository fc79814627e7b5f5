// Sounds a part while it's being written. If the song is playing, that would only get in its way.
import ../music/notes
import ../music/part { Step, steps }
import ../rules/duckling { Duckling }
import ../sound/metronome { Metronome }
import ../sound/speaker { Speaker, head_start }
import ./nest
import ./player

pub fn one_step(duckling: Duckling, step: Step) {
  if player.is_playing { return }
  Speaker.wake()
  sing(duckling, step, Metronome.now())
}

pub fn whole_part(duckling: Duckling) {
  if player.is_playing { return }
  Speaker.wake()
  Speaker.hush()
  start = Metronome.now() + head_start
  for step in 0..steps { sing(duckling, step, start + F64(step) * nest.step_seconds) }
}

// It's sung as in bar 1, whose pitches the grid's rows are named for.
fn sing(duckling: Duckling, step: Step, due: F64) {
  Speaker.sing(notes.of(duckling, nest.brood.mood, 1, step), nest.step_seconds, due)
}
