// "Everybody in": the whole brood is brought into the pond in one bar, as far as rests allow.
import ./brood { Brood }
import ./duckling { Bar, Boost, Duckling, Name }
import ./song { Song, just_enough }

// What each duckling that would wait through `bar` lacks, in the order of the lanes. They all
// decide from the bar before, so none of these boosts changes what another has to be.
pub fn boosts(ducklings: [Duckling], song: Song, bar: Bar) -> List<Boost> {
  ducklings.filter_map(duckling => just_enough(song, duckling, bar))
}

// Those that no boost can bring in, in the order of the lanes.
pub fn resting(ducklings: [Duckling], song: Song, bar: Bar) -> List<Name> {
  ducklings
    .map(duckling => duckling.name)
    .filter(name => song.scenes[bar].place_of(name) is :resting(_))
}

pub fn bring_in(edit brood: Brood, song: Song, bar: Bar) {
  claim (brood.mood, brood.tempo, brood.passage) == old (brood.mood, brood.tempo, brood.passage)
  claim is_brought_in(brood.ducklings, old brood.ducklings, song, bar)

  before = copy brood.ducklings
  for lane, duckling in before {
    invariant brood.ducklings.size == before.size
    invariant every at, was in before {
      now = brood.ducklings[at]
      if at < lane { is_topped_up(now, was, song, bar) } else { identical(now, was) }
    }

    if just_enough(song, duckling, bar) is some(boost) { brood.boost(boost) }
  }
}

// The laws in everybody_in_laws.stet are stated about this.
pub spec fn is_brought_in(after: [Duckling], before: [Duckling], song: Song, bar: Bar) -> Bool {
  after.size == before.size and every at, was in before { is_topped_up(after[at], was, song, bar) }
}

pub spec fn is_topped_up(now: Duckling, was: Duckling, song: Song, bar: Bar) -> Bool {
  boost = just_enough(song, was, bar) else return identical(now, was)
  identical(now, Duckling { ..was, boosts: now.boosts })
    and now.boost_in(bar) == was.boost_in(bar) + boost.courage
    and every other: Bar {
      other == bar or now.boosts.get(other) == was.boosts.get(other)
    }
}
