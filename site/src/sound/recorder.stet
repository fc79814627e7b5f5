// Saves the song as a sound file.
import browser
import worker
import widgets/toasts
import ../music/recording { Stereo }
import ../music/synth { sample_rate }
import ../rules/brood { Brood }
import ./mixer { Mixer }

pub action download(brood: Brood) {
  skip if running

  file = await record(brood) catch _ { none }
  if file is some(bytes) {
    Files.download(Files.from_bytes("ducklings.wav", "audio/wav", bytes))
  } else {
    toasts.show("This browser couldn't record the song.", kind: :error)
  }
}

// The mix is made on another core, so that a song that's playing doesn't stumble.
fn record(brood: Brood) -> List<u8>? {
  dry = try await worker.run(() => recording.mix(brood))
  context = OfflineAudioContext(2, dry.left.size, sample_rate)
  Mixer(context, context.destination).play_mix(dry)
  rendered = await context.start_rendering()
  wet = Stereo {
    left: rendered.get_channel_data(0).list(),
    right: rendered.get_channel_data(1).list(),
  }

  await worker.run(() => wet.wav())
}
