import math
import ../helpers/songs { first_light }
import ../rules/duckling { Boost, Duckling }

fn energy(samples: [F32]) -> F64 { math.sum_of(samples, sample => F64(sample * sample)) }

test "a song that goes on is cut off, and each voice is on its own side" {
  harp = Duckling { name: :pip, voice: :harp, part: "1..............." }
  mixed = mix(Brood([harp], :morning, 160))
  expect mixed.left.size == (64 * 3 / 2 + 3) * sample_rate

  // The second bar has no plop, which would be in the middle.
  expect energy(mixed.left[48_000..96_000]) > 3.0 * energy(mixed.right[48_000..96_000])
}

test "a recording goes on through a lull" {
  pip = Duckling { name: :pip, watches: [:otis], needs: 1, swim_bars: 1, part: "1..............." }
  var brood =
    Brood([pip, Duckling { name: :otis, watches: [:pip], needs: 1, swim_bars: 1 }], :morning, 160)
  for bar in [1, 21] { brood.boost(Boost { name: :pip, bar, courage: 1 }) }
  mixed = mix(brood)
  expect mixed.left.size == (22 * 3 / 2 + 3) * sample_rate
  expect energy(mixed.left[10 * 48_000..20 * 48_000]) == 0.0
  expect energy(mixed.left[20 * 48_000..21 * 48_000]) > 1.0
}

test "bars 12 to 14 of First light have only Wren and Moss, and no plop" {
  heard = notes_held(first_light(12, 14)).flat_map(notes => notes)
  expect heard.size == 3 * 9 and heard.all(note => note is :tone(:flute | :bells, ..))
}

test "a passage's samples are the whole song's, once its earlier bars have rung out" {
  var brood = first_light(6, 11)

  // A bar is 48,000 samples, and no note rings on for two.
  brood.tempo = 160
  passage = mix(brood).left
  brood.passage = none
  whole = mix(brood).left[5 * 48_000..]
  expect passage.size == (6 * 3 / 2 + 3) * sample_rate
  expect passage[2 * 48_000..6 * 48_000] == whole[2 * 48_000..6 * 48_000]
}

test "nothing rings on into a passage from the bar before it" {
  expect energy(mix(first_light(25, 25)).left) > 1.0
  expect energy(mix(first_light(26, 27)).left) == 0.0
}

test "a recording holds the first 160 bars of a passage, to the end of the day" {
  (first, last, held) = each((1, 160, 160), (1, 161, 160), (321, 480, 480), (480, 480, 480))
  expect notes_held(first_light(first, last)).size == 16 * (held - first + 1)
}

fn written(left: List<F32>, right: List<F32>) -> List<Int> {
  Stereo { left, right }.wav()[44..].chunks(2).map(sample => Int(i16.wrap(sample.le16(0) else 0)))
}

test "a song that's too loud is turned down as a whole, and any other is left as it is" {
  expect written([0.5, -0.25], [0.0, 0.75]) == [16383, 0, -8191, 24575]
  expect written([0.5, -1.0], [0.0, -2.0]) == [7945, 0, -15891, -31783]
  expect written([0.0], [0.0]) == [0, 0]
}
