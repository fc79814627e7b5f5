// Plays the page, and reads back what its speaker was given.
import test_tabs { BrowserTab, open_tab, wait }
import ../music/notes { Note }
import ../music/score
import ../rules/brood { Brood }
import ../rules/song { forecast }
import ../sound/speaker { Speaker }
import ./page { open_linked }

pub data QuietSpeaker { is_in_time: Bool = true }

pub QuietSpeaker is Speaker {
  fn wake(self) {}

  fn prepare(self, _notes: List<Note>, _step_seconds: F64) {}

  fn stand_by(self, _notes: List<Note>, _step_seconds: F64) {}

  fn sing(self, _notes: List<Note>, _step_seconds: F64, _due: F64) {}

  fn sing_instead(self, _notes: List<Note>, _step_seconds: F64, _due: F64) -> Bool { @is_in_time }

  fn hush(self) {}
}

// The page opens at 112 beats a minute, so a bar lasts 2.143 seconds. Bar 1 begins after 0.636.
pub fn start_playing() -> BrowserTab {
  tab = open_tab("/")
  tab.set_frame_rate(4)
  tab.click("Play")
  tab
}

pub fn open_looping(brood: Brood) -> BrowserTab {
  tab = open_linked(brood)
  tab.set_frame_rate(1)
  tab.click("Loop")
  tab
}

// So many bars at 112 beats a minute.
pub fn wait_bars(bars: F64) {
  wait(Duration.from_float_seconds(bars * 240.0 / 112.0) else 0s)
}

// Plays from the first bar of the passage to the middle of one of its steps.
pub fn play_to_step(tab: BrowserTab, step: Int) {
  tab.click("Play")
  wait(100ms)
  wait_bars((F64(step) + 0.5) / 16.0)
}

// The notes of each step, as it was first cued.
pub fn steps_cued() -> List<List<Note>> { Speaker.sing.calls.map(call => call.args.notes) }

// The same, but with any that were put in a step's place in time.
pub fn steps_heard() -> List<List<Note>> {
  times = Speaker.sing.calls.map(call => call.args.due)
  var sung = steps_cued()
  for call in Speaker.sing_instead.calls.filter(call => call.result == true) {
    sung[times.find(call.args.due) else panic("no step is due then")] = call.args.notes
  }

  sung
}

pub fn expect_even(times: [F64], tempo: F64) {
  for at in 1..times.size {
    expect (times[at] - times[at - 1]).is_near(15.0 / tempo, 0.000001)
  }
}

pub fn notes_heard() -> List<Note> { steps_heard().flat_map(notes => notes) }

// Every step that has been cued is on the beat.
pub fn expect_steady_beat(tempo: Int = 112) {
  expect_even(Speaker.sing.calls.map(call => call.args.due), F64(tempo))
}

// The notes that the brood's song has in each step of these bars.
pub fn steps_in(brood: Brood, bars: [Int]) -> List<List<Note>> {
  song = forecast(brood.ducklings)
  bars.flat_map(bar => List.filled_by(16, step => score.notes_at(brood, song, 16 * bar + step)))
}

// These bars have been cued, whole and in order, with no more than a bar after them.
pub fn expect_heard(brood: Brood, bars: [Int]) {
  (sung, expected) = (steps_heard(), steps_in(brood, bars))
  expect sung.first_items(expected.size) == expected and sung.size < expected.size + 16
  expect_steady_beat(brood.tempo)
}
