// Makes broods, and spells out their songs, with no page.
import random { Rng }
import ../rules/brood { Brood, Tempo }
import ../rules/duckling { Bar, Boost, Courage, Crowd, Duckling, Name, Stay, boosted }
import ../rules/outlook { Outlook }
import ../rules/presets { Preset }
import ../rules/song { forecast }
import ../rules/stretch { Stretch }

// A duckling's first bars, with J for a jump, s for the rest of a swim, r for rest and . for
// waiting.
pub fn lane(ducklings: [Duckling], name: Name, bars: Int) -> Text {
  forecast(ducklings).scenes[1..=bars]
    .map(scene => match scene.place_of(name) {
      :waiting => "."
      :swimming(1) => "J"
      :swimming(_) => "s"
      :resting(_) => "r"
    })
    .join("")
}

// The whole day from bar 1, with an x for each bar that has a swimmer and a dot for each other.
pub fn pond(ducklings: [Duckling]) -> Text {
  forecast(ducklings).scenes[1..]
    .map(scene => if scene.swimmers().is_empty() { "." } else { "x" })
    .join("")
}

// In `pond`, this is an empty pond for longer than any rest.
pub const long_silence = "........."

// Everyone needs somebody, and there are boosts here and there, of which some fall short. So these
// songs stall early and late, and many have a lull.
pub fn timid_brood(edit rng: Rng) -> List<Duckling> {
  names = rng.sample(Name.all, 2 + rng.below(7))
  var ducklings = List<Duckling>()
  for name in names {
    watches = rng.sample(names.filter(other => other != name), 1 + rng.below(names.size - 1))
    ducklings.push(Duckling {
      name,
      watches,
      needs: Crowd(1 + rng.below(min(3, watches.size))),
      swim_bars: Stay(1 + rng.below(8)),
      rest_bars: Stay(1 + rng.below(8)),
    })
  }

  for _ in 0..rng.below(8) {
    bar = Bar([1, 1 + rng.below(30), 1 + rng.below(480), 480 - rng.below(20)][rng.below(4)])
    boost = Boost { name: names[rng.below(names.size)], bar, courage: Courage(1 + rng.below(2)) }
    ducklings = boosted(ducklings, boost)
  }

  ducklings
}

// Two of these need nobody and drift out of step, so the song goes on with no pattern, and the
// others stop jumping early, late or never.
pub fn drifting_brood(edit rng: Rng) -> List<Duckling> {
  var ducklings = timid_brood(edit rng)
  ducklings[0] = Duckling { ..ducklings[0], needs: 0, swim_bars: 7, rest_bars: 6 }
  ducklings[1] = Duckling { ..ducklings[1], needs: 0, swim_bars: 8, rest_bars: 7 }
  for edit duckling in ducklings[2..] {
    if rng.below(2) == 0 {
      duckling.needs = Crowd(duckling.watches.size)
      duckling.boosts[Bar([1 + rng.below(480), 238 + rng.below(6)][rng.below(2)])] = 7
    }
  }

  ducklings
}

pub fn outlook_of(ducklings: [Duckling]) -> Outlook { Outlook.of(ducklings, forecast(ducklings)) }

pub fn names_left_waiting(ducklings: [Duckling]) -> List<Name> {
  outlook_of(ducklings).left_waiting(ducklings, forecast(ducklings)).map(duckling => duckling.name)
}

pub fn brood_of(ducklings: [Duckling], boosts: [Boost], tempo: Tempo = 112) -> Brood {
  var brood = Brood(ducklings, :morning, tempo)
  for boost in boosts { brood.boost(boost) }
  brood
}

// First light, with these bars as its passage.
pub fn first_light(first: Bar, last: Bar, tempo: Tempo = 112) -> Brood {
  var brood = Preset.first_light.brood()
  (brood.passage, brood.tempo) = (Stretch { first, last }, tempo)
  brood
}
