// The playhead, and the two tasks that move it: one from step to step, and one in between.
import ../music/part { steps }
import ../music/score { Position, opening }
import ../rules/duckling { last_bar }
import ../sound/metronome { Metronome }
import ../sound/speaker { Speaker, head_start }
import ./cue
import ./looping
import ./nest
import ./preparation  // This starts its tasks, ahead of `perform`.

pub var is_playing = false
pub var position: Position = opening

// How many times the playhead has been sent to a bar, since that may be the one that it's in.
pub var seeks = 0

// When the playhead's step was heard, and how far through it the song is. The first is none while
// that step has yet to be played.
var stepped_at: F64? = none
var glide = 0.0

pub live bar = @position / steps
pub live scene = nest.song.scenes[@bar]
pub live next_bar = score.bar_after(@bar, looping.passage)

pub live has_ended =
  looping.passage is none and @position >= score.stopping_point(nest.dies_out_after)

// The step that's to be heard next. There's none when the day is over.
pub live next_step = if @stepped_at is none {
  some(@position)
} else {
  score.step_after(@position, looping.passage)
}

// The position with its fraction, for whatever moves smoothly.
pub live moment = F64(@position) + @glide

pub fn play() {
  Speaker.wake()
  Speaker.hush()
  if @has_ended { rewind() }
  @is_playing = true
}

pub fn pause() {
  cue.cancel()
  @is_playing = false
  @stepped_at = none
}

pub fn toggle() {
  if @is_playing { pause() } else { play() }
}

pub fn rewind() { go_to_bar(looping.passage?.first else 0) }

pub fn go_to_bar(bar: Int) {
  cue.cancel()
  @position = Position((bar * steps).clamp(opening, last_bar * steps))
  if looping.passage is some(passage) and not passage.has(@bar) { looping.switch(false) }
  @stepped_at = none
  @glide = 0.0
  @seeks += 1
}

// Each step is cued as the one before it is heard.
task perform {
  run while @is_playing
  restart on @seeks

  var due = Metronome.now() + head_start
  while @next_step is some(next) {
    heard = await cue.sing(next, due)
    (@position, @stepped_at, @glide) = (heard, due, 0.0)
    if @has_ended { break }

    // If the page was held up, it goes on from here, and doesn't rush through what it missed.
    due = max(due + nest.step_seconds, Metronome.now())
  }

  @is_playing = false
  @stepped_at = none
}

task follow_frames {
  run while @is_playing and not Window.matches_media("(prefers-reduced-motion: reduce)")

  loop {
    _ = await Window.next_frame()
    if @stepped_at is some(time) {
      @glide = ((Metronome.now() - time) / nest.step_seconds).clamp(0.0, 0.99)
    }
  }
}
