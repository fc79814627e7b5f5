// Steps on the way to the laws in song_laws.stet.
part of song_laws

proof fn finds_the_same(listed: [Duckling], shuffled: [Duckling], name: Name) {
  require have_own_names(listed) and is_permutation(listed, shuffled)
  claim identical(find(listed, name), find(shuffled, name))
}

// A duckling that's so many bars into its rest was swimming that many bars ago.
pub proof fn rest_follows_a_swim(ducklings: [Duckling], name: Name, bar: Size) {
  claim if scene_at(ducklings, bar).place_of(name) is :resting(bars) {
    bar > bars and scene_at(ducklings, bar - bars).is_swimming(name)
  }

  if bar > 0 { rest_follows_a_swim(ducklings, name, bar - 1) }
}
