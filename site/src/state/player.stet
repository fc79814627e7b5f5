// The playhead, and the task that moves it and cues the notes.
import ../music/notes
import ../music/part { Step, steps }
import ../music/score { Position, opening }
import ../rules/advice
import ../rules/chorus
import ../rules/duckling { Bar, Boost, Duckling, last_bar }
import ../sound/metronome { Metronome }
import ../sound/speaker { Speaker, head_start }
import ./looping
import ./nest
import ./preparation  // This starts its tasks, ahead of `perform`.

// The step that the speaker was given last, and when it's to be heard.
data Cue { position: Position, due: F64 }

pub var is_playing = false
pub var position: Position = opening
pub var seeks = 0
var cue = Cue { position: opening, due: 0.0 }
var stepped_at: F64? = none
var glide = 0.0

pub live bar = @position / steps
pub live scene = nest.song.scenes[@bar]
pub live next_bar = score.bar_after(@bar, looping.passage)
pub live has_ended = looping.passage is none and @position >= score.ending(nest.dies_out_after)

// The position with its fraction, for whatever moves smoothly.
pub live moment = F64(@position) + @glide

// What would make the selected duckling jump in the coming bar.
pub live next_bar_boost = if @next_bar is some(coming) {
  advice.just_enough(nest.song, nest.selected, coming)
} else {
  none
}

pub fn boost_into_next_bar() {
  if @next_bar_boost is some(boost) { give(boost) }
}

pub fn give(boost: Boost) {
  nest.change(brood => brood.boost(boost))
  nest.select(boost.name)
  cue_entrances(boost.bar)
}

// Those that "Everybody in" would boost into the coming bar.
pub live hanging_back = if @next_bar is some(coming) {
  chorus.boosts(nest.brood.ducklings, nest.song, coming).map(boost => boost.name)
} else {
  []
}

pub fn bring_everybody_in() {
  coming = @next_bar else return

  // As one change, it's one step of Undo, and the day is only worked out again once.
  nest.change(brood => chorus.bring_in(edit brood, nest.song, coming))
  cue_entrances(coming)
}

// In a bar's last step the next bar has already been cued, so those that have just been boosted
// into it would miss their first notes.
fn cue_entrances(bar: Bar) {
  if @is_playing and @cue.position == bar * steps { _ = cue_again(@cue.position) }
}

pub fn play() {
  Speaker.wake()
  Speaker.hush()
  if @has_ended { rewind() }
  @is_playing = true
}

pub fn pause() {
  Speaker.hush()
  @is_playing = false
  @stepped_at = none
}

pub fn toggle() {
  if @is_playing { pause() } else { play() }
}

pub fn rewind() { go_to_bar(looping.passage?.first else 0) }

pub fn go_to_bar(bar: Int) {
  Speaker.hush()
  @position = Position((bar * steps).clamp(opening, last_bar * steps))
  if looping.passage is some(passage) and not passage.has(@bar) { looping.switch(false) }
  @stepped_at = none
  @glide = 0.0
  @seeks += 1
}

task perform {
  run while @is_playing
  restart on @seeks

  @cue = Cue { position: @position, due: Metronome.now() + head_start }
  loop {
    Speaker.sing(score.notes_at(nest.brood, nest.song, @cue.position), nest.step_seconds, @cue.due)
    _ = await Metronome.wait_until(@cue.due)
    @position = @cue.position
    @stepped_at = @cue.due
    @glide = 0.0
    if @has_ended { break }
    next = score.step_after(@position, looping.passage) else break

    // If the page was held up, it goes on from here, and doesn't rush through what it missed.
    @cue = Cue { position: next, due: max(@cue.due + nest.step_seconds, Metronome.now()) }
  }

  @is_playing = false
  @stepped_at = none
}

// In a bar's last step the next bar has already been cued, and a change of loop may call for
// another. Left alone, that would play a whole bar from outside the passage.
task correct_the_cue {
  restart on looping.passage

  if @stepped_at is none { return }
  next = score.step_after(@position, looping.passage) else return pause()
  if next == @cue.position { return }
  if cue_again(next) { @cue.position = next }
}

// Puts this step's notes in place of those that were cued last. It's false if that's too late.
fn cue_again(position: Position) -> Bool {
  Speaker.sing_instead(score.notes_at(nest.brood, nest.song, position), nest.step_seconds, @cue.due)
}

task follow_frames {
  run while @is_playing and not Window.matches_media("(prefers-reduced-motion: reduce)")

  loop {
    _ = await Window.next_frame()
    if @stepped_at is some(time) {
      @glide = ((Metronome.now() - time) / nest.step_seconds).clamp(0.0, 0.99)
    }
  }
}
