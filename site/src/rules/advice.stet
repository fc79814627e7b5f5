// The search for the smallest boost that gets somebody moving.
import ./duckling { Bar, Boost, Duckling, boosted, in_fixed_order, last_bar }
import ./outlook
import ./song { Song }

// Boosts of the same size are told apart by playing this many of them, for this many bars.
const ties_tried = 32
const bars_tried = 48

// The boost that's just enough for a jump in `bar`. There's none if the duckling isn't free to
// jump then, or will jump anyway.
pub fn just_enough(song: Song, duckling: Duckling, bar: Bar) -> Boost? {
  before = song.scenes[bar - 1]
  courage = before.shortfall(duckling, bar)
  if courage == 0 or not before.is_ready(duckling) { return none }
  Boost { name: duckling.name, bar, courage }
}

// Every boost that's just enough for one of these ducklings, from a bar on, earliest first.
fn chances(song: Song, stuck: [Duckling], from: Bar) -> List<Boost> {
  claim every boost in result { is_chance(song, stuck, from, boost) }
  claim every bar in from..=last_bar {
    every duckling in stuck {
      if just_enough(song, duckling, bar) is some(boost) { result.has(boost) }
    }
  }

  var found = List<Boost>()
  for bar in from..=last_bar {
    found.append(stuck.filter_map(duckling => just_enough(song, duckling, bar)))
  }

  found
}

pub spec fn is_chance(song: Song, stuck: [Duckling], from: Int, boost: Boost) -> Bool {
  boost.bar >= from and any duckling in stuck { just_enough(song, duckling, boost.bar) == boost }
}

pub spec fn comes_before(boost: Boost, other: Boost) -> Bool {
  boost.bar < other.bar or (boost.bar == other.bar and Int(boost.name) < Int(other.name))
}

// The smallest boost for a stuck duckling, once the song has settled. Of several that are as
// small, it prefers the one that brings the most music back.
pub fn suggest(ducklings: [Duckling], song: Song) -> Boost? {
  spec ending = outlook.of(ducklings, song)
  spec stuck = ending.stuck(ducklings, song)
  claim if result is some(boost) { is_chance(song, stuck, ending.settles_in(), boost) }
  claim every bar in max(1, ending.settles_in())..=last_bar {
    every duckling in stuck {
      if just_enough(song, duckling, bar) is some(other) {
        result is some(boost) and boost.courage <= other.courage
      }
    }
  }

  brood = in_fixed_order(ducklings)
  fate = outlook.of(brood, song)
  prove fate == ending
  prove is_permutation(fate.stuck(brood, song), stuck)
  from = try Bar.of(fate.settles_in())
  var ties = smallest(chances(song, fate.stuck(brood, song), from))
  ties.truncate(ties_tried)
  ties.min_by(boost => -music_after(brood, song, boost))
}

fn smallest(boosts: [Boost]) -> List<Boost> {
  claim result.is_empty() == boosts.is_empty()
  claim every boost in result { boosts.has(boost) }
  claim every boost in result {
    every other in boosts { boost.courage <= other.courage }
  }

  least = boosts.min_by(boost => boost.courage) else return []
  boosts.filter(boost => boost.courage == least.courage)
}

// How many parts would be sung in the bars after a boost.
fn music_after(ducklings: [Duckling], song: Song, boost: Boost) -> Int {
  braver = boosted(ducklings, boost)
  var scene = song.scenes[boost.bar - 1], parts = 0
  for bar in boost.bar..=min(boost.bar + bars_tried, last_bar) {
    scene = scene.next(braver, bar)
    parts += scene.swimmers().size
  }

  parts
}
