// Makes the sound of each note, sample by sample.
import random
import ./notes { Note }
import ./voice { Drum, Voice }

pub const sample_rate = 32_000

// Every note fades in and out over at least this many seconds, so that it can't click.
const shortest_fade = 0.002
const closing_fade = 0.03

pub fn render(note: Note, step_seconds: F64) -> List<F32> {
  match note {
    :plop =>
      sampled(0.2, (time, noise) => 0.1 * drip(time, 420.0) + 0.03 * noise * fade(time, 25.0))
    :hit(drum) => sampled(0.5, (time, noise) => hit(drum, time, noise))
    :tone(voice, pitch, steps) => {
      hertz = 440.0 * (F64(pitch - 69) / 12.0).exp2()
      held = F64(steps) * step_seconds
      sampled(held + ring(voice), (time, noise) => tone(voice, time, hertz, held, noise))
    }
  }
}

// `sample_at` is given the time in seconds, and a sample of hiss.
fn sampled(seconds: F64, sample_at: fn(F64, F64) -> F64) -> List<F32> {
  var rng = random.new(7), samples = List<F32>(), last = 0.0
  for at in 0..(seconds * F64(sample_rate)).to_int_clamped() {
    time = F64(at) / F64(sample_rate)
    edges = min(1.0, min(time / shortest_fade, (seconds - time) / closing_fade))

    // The difference between random numbers has little bass, so it hisses and doesn't rumble.
    next = rng.float()
    samples.push(F32(edges * sample_at(time, next - last)))
    last = next
  }

  samples
}

// How many seconds a voice sounds for, once its note is no longer held.
table ring(voice: Voice) -> F64 {
  :bells                    => 2.0
  :harp                     => 1.2
  :marimba                  => 0.8
  :hum                      => 0.5
  :drips                    => 0.3
  :flute                    => 0.12
  :drums or :bass or :quack => 0.04
}

fn tone(voice: Voice, time: F64, hertz: F64, held: F64, noise: F64) -> F64 {
  cycles = time * hertz
  release = (1.0 - (time - held) / ring(voice)).clamp(0.0, 1.0)
  match voice {
    :bass => 0.22 * release * bass(time, cycles)
    :hum => 0.04 * release * min(1.0, time / 0.3) * hum(cycles)
    :harp => 0.11 * harp(time, cycles)
    :marimba => 0.22 * marimba(time, cycles)
    :quack => 0.12 * release * quack(time, hertz)
    :flute => 0.11 * release * min(1.0, time / 0.05) * flute(time, cycles, noise)
    :bells => 0.08 * bell(time, cycles)
    :drips => 0.14 * drip(time, hertz)
    :drums => 0.0
  }
}

// A parabola with one correction is within a thousandth of a sine, and several times as quick.
fn wave(cycles: F64) -> F64 {
  phase = 1.0 - 2.0 * (cycles - cycles.floor())
  parabola = 4.0 * phase * (1.0 - phase.abs())
  parabola * (0.776 + 0.224 * parabola.abs())
}

fn fade(time: F64, rate: F64) -> F64 { (-rate * time).exp() }

// The cycles so far of a pitch that starts `offset` hertz away from `hertz`, and slides onto it.
fn slide(time: F64, hertz: F64, offset: F64, rate: F64) -> F64 {
  hertz * time + offset * (1.0 - fade(time, rate)) / rate
}

// The overtones are strong, since a small speaker can't play the note itself.
fn bass(time: F64, cycles: F64) -> F64 {
  overtones = 0.6 * wave(2.0 * cycles) + 0.35 * wave(3.0 * cycles) + 0.2 * wave(4.0 * cycles)
  fade(time, 1.8) * (wave(cycles) + fade(time, 4.0) * overtones)
}

// Two singers who are slightly out of tune make the sound drift.
fn hum(cycles: F64) -> F64 {
  wave(0.998 * cycles)
    + 0.6 * wave(1.003 * cycles)
    + 0.45 * wave(2.0 * cycles)
    + 0.15 * wave(3.004 * cycles)
}

fn harp(time: F64, cycles: F64) -> F64 {
  bright = fade(time, 4.0)
  overtones =
    0.5 * wave(2.0 * cycles) + bright * (0.3 * wave(3.0 * cycles) + 0.15 * wave(5.0 * cycles))
  fade(time, 3.8) * (wave(cycles) + bright * overtones)
}

fn marimba(time: F64, cycles: F64) -> F64 {
  fade(time, 6.5) * wave(cycles) + 0.35 * fade(time, 24.0) * wave(4.0 * cycles)
}

// A buzz goes through a resonance that rises and falls, as a beak opens and shuts.
fn quack(time: F64, hertz: F64) -> F64 {
  cycles = slide(time, hertz, 0.12 * hertz, 45.0)
  beak = 650.0 + 2600.0 * (fade(time, 11.0) - fade(time, 40.0))
  var sum = 0.0
  for harmonic in 1..=10 {
    distance = (F64(harmonic) * hertz - beak) / 380.0
    sum += wave(F64(harmonic) * cycles) / (1.0 + distance * distance)
  }

  fade(time, 7.0) * sum
}

fn flute(time: F64, cycles: F64, breath: F64) -> F64 {
  wavering = cycles + min(time, 0.4) * wave(5.2 * time)
  wave(wavering)
    + 0.25 * wave(2.0 * wavering)
    + 0.08 * wave(3.0 * wavering)
    + 0.08 * breath * fade(time, 9.0)
}

fn bell(time: F64, cycles: F64) -> F64 {
  fade(time, 2.3) * wave(cycles)
    + 0.3 * fade(time, 4.5) * wave(2.0 * cycles)
    + 0.2 * fade(time, 11.0) * wave(5.4 * cycles)
}

fn drip(time: F64, hertz: F64) -> F64 {
  fade(time, 16.0) * wave(slide(time, hertz, -0.4 * hertz, 170.0))
}

fn hit(drum: Drum, time: F64, noise: F64) -> F64 {
  match drum {
    :kick => 0.5 * fade(time, 13.0) * wave(slide(time, 52.0, 130.0, 35.0))
    :tom => 0.3 * fade(time, 12.0) * wave(slide(time, 115.0, 70.0, 22.0))
    :bongo => 0.2 * fade(time, 26.0) * wave(slide(time, 290.0, 90.0, 60.0))
    :snare => 0.14 * fade(time, 24.0) * noise + 0.16 * fade(time, 30.0) * wave(190.0 * time)
    :block => 0.16 * fade(time, 55.0) * (wave(880.0 * time) + 0.4 * wave(1370.0 * time))
    :shaker => 0.12 * (fade(time, 35.0) - fade(time, 120.0)) * noise
    :hat => 0.08 * fade(time, 70.0) * noise
    :splash => 0.08 * fade(time, 9.0) * noise
  }
}

// How the pond echoes a click. Each ear is given its own seed, which makes the echo wide.
pub fn echo(seed: Int) -> List<F32> {
  var rng = random.new(seed), samples = List<F32>(), smoothed = 0.0
  for at in 0..2 * sample_rate {
    smoothed += 0.3 * (rng.float() - 0.5 - smoothed)
    samples.push(F32(smoothed * fade(F64(at) / F64(sample_rate), 3.4)))
  }

  samples
}
