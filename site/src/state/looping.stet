// The Loop switch.
import ./nest
import ./player

var is_on = false

// The passage that's going round, while Loop is on.
pub live passage = if @is_on { nest.brood.passage } else { none }

pub fn switch(is_wanted: Bool) { @is_on = is_wanted and nest.brood.passage is not none }

// A passage may also be changed or lost by Undo, or in another tab. While the song is playing, a
// playhead that's outside it is left to finish its bar.
task keep_to_the_passage {
  run while @is_on
  restart on @passage, player.is_playing

  looped = @passage else return switch(false)
  if not player.is_playing and not looped.has(player.bar) { player.rewind() }
}
