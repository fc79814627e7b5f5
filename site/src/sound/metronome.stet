// The clock that the player keeps time by. It's a port, so that tests can hold the page up.
import ./speaker

pub port Metronome {
  // Seconds, on the clock of `speaker.now`.
  now() -> F64

  // Returns at that time, or later if the page is busy or has been frozen.
  wait_until(time: F64) within forever -> woke
}

pub data BrowserMetronome {}

pub BrowserMetronome is Metronome {
  fn now(self) -> F64 { speaker.now() }

  fn wait_until(self, time: F64) -> Metronome.wait_until {
    await sleep(Duration.from_float_seconds(max(0.0, time - speaker.now())) else 0s)
    :woke
  }
}
