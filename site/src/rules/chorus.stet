// Brings the whole brood into the pond in one bar, as far as their rests allow.
import ./advice { just_enough }
import ./brood { Brood }
import ./duckling { Bar, Boost, Duckling, Name }
import ./song { Song }

// What each duckling that would wait through `bar` lacks, in the order of the lanes. They all
// decide from the bar before, so none of these boosts changes what another has to be.
pub fn boosts(ducklings: [Duckling], song: Song, bar: Bar) -> List<Boost> {
  ducklings.filter_map(duckling => just_enough(song, duckling, bar))
}

// Those that no boost can bring in, in the order of the lanes.
pub fn resting(ducklings: [Duckling], song: Song, bar: Bar) -> List<Name> {
  ducklings
    .map(duckling => duckling.name)
    .filter(name => song.scenes[bar].place_of(name) is :resting(_))
}

pub fn bring_in(edit brood: Brood, song: Song, bar: Bar) {
  for boost in boosts(brood.ducklings, song, bar) { brood.boost(boost) }
}
