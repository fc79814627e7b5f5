// The step that the speaker has been given, and that has yet to be heard.
import ../music/notes { Note }
import ../music/part { steps }
import ../music/score { Position }
import ../rules/duckling { Bar }
import ../sound/metronome { Metronome }
import ../sound/speaker { Speaker }
import ./looping
import ./nest
import ./player

var position: Position = 0

// When it's to be heard. It's none if no step is waiting.
var due: F64? = none

// Cues a step, and waits for it. It gives the step that's then heard, which `correct` may change.
pub fn sing(step: Position, time: F64) -> Position {
  (@position, @due) = (step, time)
  Speaker.sing(notes_at(step), nest.step_seconds, time)
  _ = await Metronome.wait_until(time)
  @due = none
  @position
}

// Fades out all the sound, including the cued step.
pub fn cancel() {
  Speaker.hush()
  @due = none
}

// Most changes leave the cued step alone. But in a bar's last step, that's the first of the next
// bar. So it's taken back and cued again if the loop now calls for another bar, or if somebody has
// just been boosted into this one. Otherwise a whole wrong bar would play, or they'd come in late.
pub fn correct(boosted_into: Bar? = none) {
  time = @due else return
  wanted = player.next_step else return player.pause()
  has_newcomers = boosted_into is some(bar) and wanted == bar * steps
  if wanted == @position and not has_newcomers { return }

  // If it's too late, the step that was cued stands.
  if Speaker.sing_instead(notes_at(wanted), nest.step_seconds, time) { @position = wanted }
}

task follow_the_loop {
  restart on looping.passage

  correct()
}

fn notes_at(step: Position) -> List<Note> { score.notes_at(nest.brood, nest.song, step) }
