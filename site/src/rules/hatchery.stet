// Makes up new ducklings, and whole broods.
import random { Rng }
import ../music/composer { compose }
import ../music/mood { Mood }
import ../music/voice { Voice }
import ./brood { Brood, Tempo }
import ./duckling { Boost, Crowd, Duckling, Name, Stay }
import ./song { forecast }

// A growing band wants its voices in about this order.
const voices: List<Voice> = [:marimba, :bass, :drums, :hum, :flute, :harp, :quack, :bells, :drips]
const wild_tries = 40
const shortest_wild_song = 24

// A newcomer watches `friend`, and takes a voice that nobody has. A full brood gets none.
pub fn hatch(brood: Brood, friend: Name, edit rng: Rng) -> Duckling? {
  name = try brood.free_name()
  voice = try voices.first_where(voice => brood.ducklings.all(other => other.voice != voice))
  Duckling { name, watches: [friend], needs: 1, voice, part: compose(voice, edit rng) }
}

// Most random broods die out at once, so this looks for one that's worth hearing.
pub fn wild_brood(edit rng: Rng) -> Brood {
  for _ in 1..wild_tries {
    brood = any_brood(edit rng)
    if is_lively(brood) { return brood }
  }

  any_brood(edit rng)
}

fn is_lively(brood: Brood) -> Bool {
  song = forecast(brood.ducklings)
  song.last_bar_with_sound() >= shortest_wild_song
    and brood.names().all(name => song.has_jump_from(1, name))
    and song.scenes[9..shortest_wild_song].any(scene => scene.swimmers().size <= 3)
}

fn any_brood(edit rng: Rng) -> Brood {
  leader = Duckling { name: :pip, part: compose(:marimba, edit rng) }
  var brood = Brood([leader], Mood.all[rng.below(Mood.all.size)], Tempo(92 + 4 * rng.below(10)))
  for _ in 0..5 + rng.below(3) { brood.put(hatch(brood, :pip, edit rng) else break) }

  names = brood.names()
  for at, duckling in copy brood.ducklings {
    // Each watches the one before it, so that a wave can pass all the way along.
    watches = [names[(at - 1).floor_mod(names.size)]] + rng.sample(names, rng.below(3))
    brood.put(Duckling {
      ..duckling,
      watches,
      needs: Crowd(if at < 2 { 1 } else { 1 + rng.below(2) }),
      swim_bars: Stay(3 + rng.below(6)),
      rest_bars: Stay(2 + rng.below(6)),
    })
  }

  brood.boost(Boost { name: :pip, bar: 1, courage: 1 })
  brood
}
