import math
import ../rules/duckling { Duckling }

fn energy(samples: [F32]) -> F64 { math.sum_of(samples, sample => F64(sample * sample)) }

test "a song that goes on is cut off, and each voice is on its own side" {
  harp = Duckling { name: :pip, voice: :harp, part: "1..............." }
  mixed = mix(Brood([harp], :morning, 160))
  expect mixed.left.size == (64 * 3 / 2 + 3) * sample_rate

  // The second bar has no plop, which would be in the middle.
  expect energy(mixed.left[48_000..96_000]) > 3.0 * energy(mixed.right[48_000..96_000])
}
