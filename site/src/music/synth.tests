import math { tau }

// How much of this frequency the samples hold.
fn strength(samples: [F32], hertz: F64) -> F64 {
  var (sines, cosines) = (0.0, 0.0)
  for at, sample in samples {
    angle = tau * hertz * F64(at) / F64(sample_rate)
    sines += F64(sample) * angle.sin()
    cosines += F64(sample) * angle.cos()
  }

  sines.hypot(cosines)
}

fn expect_clean(samples: [F32]) {
  peak = samples.map(sample => F64(sample).abs()).max_by(level => level) else 0.0
  expect 0.03 < peak < 0.6
  expect samples[0] == 0.0 and F64(samples[samples.size - 1]).abs() < 0.001
}

test "every voice is in tune" {
  voice = each(Voice.all)
  if voice == :drums { return }
  samples = render(:tone(voice, 69, voice.held_steps), 0.125)
  expect strength(samples, 440.0) > 3.0 * strength(samples, 466.16)
  expect strength(samples, 440.0) > 3.0 * strength(samples, 415.3)
}

test "every note can be heard, and begins and ends in silence" {
  for voice in Voice.all.filter(voice => voice != :drums) {
    for pitch in [48, 72] {
      expect_clean(render(:tone(voice, pitch + 12 * voice.octave, voice.held_steps), 0.1))
    }
  }

  for drum in Drum.all { expect_clean(render(:hit(drum), 0.1)) }
  expect_clean(render(:plop, 0.1))
}

test "a held note lasts for its steps, and then its release" {
  expect render(:tone(:hum, 60, 16), 0.125).size == 80_000
}

test "the quick wave is a sine" {
  for at in 0..300 {
    expect wave(F64(at) / 97.0).is_near((tau * F64(at) / 97.0).sin(), 0.001)
  }
}
