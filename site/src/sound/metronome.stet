// The one clock that the player and the speaker go by. As a port, it lets tests hold the page up.
import browser
import tab

pub port Metronome {
  // Seconds, on a clock that never goes back.
  now() -> F64

  // Returns at that time, or later if the page is busy or has been frozen.
  wait_until(time: F64) within forever -> woke
}

pub data BrowserMetronome {}

pub BrowserMetronome is Metronome {
  fn now(self) -> F64 { seconds_now() }

  fn wait_until(self, time: F64) -> Metronome.wait_until {
    _ = await race(() => await sleep_for(time - seconds_now()), () => await wait_while_hidden(time))
    :woke
  }
}

fn seconds_now() -> F64 { F64(Clock.monotonic_micros()) / 1_000_000.0 }

fn sleep_for(seconds: F64) {
  await sleep(Duration.from_float_seconds(max(0.0, seconds)) else 0s)
}

// A browser slows the timers of a hidden tab that's silent, to one a second or fewer. It doesn't
// slow a worker's timers or its messages, so this one wakes the page.
var alarm: Worker? = none

// If the worker can't be started, this never returns, and the page's own timer has to do.
fn wait_while_hidden(time: F64) {
  await until not tab.visible
  worker = @alarm else Worker(run_alarm)
  @alarm = worker

  // A ring may be left over from an earlier wait, so it's the clock that says when this one ends.
  while seconds_now() < time {
    worker.post_message(time - seconds_now())
    _ = await worker.next_message()
  }
}

// This is the worker's script. Each message says in how many seconds to ring.
fn run_alarm() {
  dedicated_worker.on_message(message => {
    ring_after(message.data?.as_number() else panic("the page only sends numbers"))
  })
}

action ring_after(seconds: F64) {
  restart if running

  await sleep_for(seconds)
  dedicated_worker.post_message(none)
}
