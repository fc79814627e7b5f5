// The page's way out to the loudspeaker. It's a port, so that tests can hear what's sung.
import browser
import worker
import ../music/notes { Note }
import ../music/synth { sample_rate }
import ./ceiling
import ./metronome { Metronome }
import ./mixer { Mixer }

// The first of a run of notes is given this many seconds ahead, so that it isn't late.
pub const head_start = 0.1

// The audio clock moves in small jumps. It's only followed when it's this many seconds out, so that
// the beat stays even.
const largest_drift = 0.05

// The audio is worked out about this many seconds ahead of its clock.
const audio_lead = 0.015

pub port Speaker {
  // Browsers only allow sound to start during a click or a key press, so call this from one.
  wake()

  // Says that these notes are coming, so that their sounds can be made in good time.
  prepare(notes: List<Note>, step_seconds: F64)

  // The same, for notes that may never come, but would have no warning if they did.
  stand_by(notes: List<Note>, step_seconds: F64)

  // Sings the notes at `due`, which is on the Metronome's clock.
  sing(notes: List<Note>, step_seconds: F64, due: F64)

  // Sings these notes in place of the last that `sing` was given, which are for the same `due`. If
  // it's too late for that, it changes nothing and returns false.
  sing_instead(notes: List<Note>, step_seconds: F64, due: F64) -> Bool

  // Fades out whatever is sounding, or is about to.
  hush()
}

pub data BrowserSpeaker {}

pub BrowserSpeaker is Speaker {
  fn wake(self) { open_audio() }

  fn prepare(self, notes: List<Note>, step_seconds: F64) {
    for note in notes { render_ahead(note, step_seconds) }
  }

  fn stand_by(self, notes: List<Note>, step_seconds: F64) { @prepare(notes, step_seconds) }

  fn sing(self, notes: List<Note>, step_seconds: F64, due: F64) { cue(notes, step_seconds, due) }

  fn sing_instead(self, notes: List<Note>, step_seconds: F64, due: F64) -> Bool {
    cue_instead(notes, step_seconds, due)
  }

  fn hush(self) {
    if edit speaker.mixer is some(mixer) { mixer.hush() }
  }
}

var audio: AudioContext? = none
var mixer: Mixer? = none
var clock_offset = 0.0
var last_cued = List<AudioBufferSourceNode>()

fn open_audio() {
  if @audio is none and window.supports("AudioContext") {
    context = AudioContext(sample_rate: sample_rate)
    @mixer = Mixer(context, ceiling.of(context))
    @audio = context
  }

  if @audio is some(audio) { resume(audio) }
}

fn cue(notes: [Note], step_seconds: F64, due: F64) {
  @last_cued.clear()
  context = @audio else return

  // The clock of audio that the browser has stopped stands still, so notes would pile up on one
  // moment. Audio that has yet to start does take them, or the first would never be heard.
  if context.state != :running and context.current_time > 0.0 { return }
  offset = context.current_time - Metronome.now()
  if (offset - @clock_offset).abs() > largest_drift { @clock_offset = offset }
  time = max(0.0, due + @clock_offset)
  if edit @mixer is some(mixer) {
    for note in notes { @last_cued.push(mixer.play(note, step_seconds, time)) }
  }
}

fn cue_instead(notes: [Note], step_seconds: F64, due: F64) -> Bool {
  // Making the sounds takes time, so that comes before the look at the clock.
  if edit @mixer is some(mixer) {
    for note in notes { _ = mixer.sound_of(note, step_seconds) }
  }

  if @audio is some(context) and context.current_time + audio_lead > due + @clock_offset {
    return false
  }

  for source in @last_cued { source.stop() }
  cue(notes, step_seconds, due)
  true
}

// A long note takes tens of milliseconds to make, which on the page's own core would hold up the
// beat.
action render_ahead(note: Note, step_seconds: F64) {
  queue if running

  if @mixer?.has(note, step_seconds) else true { return }
  samples = await worker.run(() => synth.render(note, step_seconds)) else return
  if edit @mixer is some(mixer) { mixer.keep(note, step_seconds, samples) }
}

action resume(context: AudioContext) {
  overlap if running

  // If the browser refuses, the ducklings go on in silence, and the next press tries again.
  await context.resume() catch _ { return }
}
