// Steps on the way to the laws in suggestion_laws.stet.
part of suggestion_laws

proof fn finds_the_boosted(ducklings: [Duckling], boost: Boost, name: Name) {
  claim identical(
    find(boosted(ducklings, boost), name),
    find(ducklings, name).map(duckling => duckling.after(boost)),
  )
}

// A boost makes a new jump in its bar exactly when it's at least what `just_enough` gives. So the
// search, which only looks at those, can't miss a smaller boost that would work.
pub proof fn works_when_enough(
  ducklings: [Duckling],
  song: Song,
  duckling: Duckling,
  boost: Boost,
) {
  require song.is_sung_by(ducklings) and identical(find(ducklings, boost.name), some(duckling))
  claim causes_a_jump(ducklings, boost)
    == (just_enough(song, duckling, boost.bar) is some(least) and boost.courage >= least.courage)

  past_is_kept(ducklings, boost, boost.bar - 1)
  finds_the_boosted(ducklings, boost, boost.name)
}

// The search looks at the boosts that are wanted and work, and of those only the ones with no
// courage to spare.
proof fn chances_are_wanted(ducklings: [Duckling], song: Song, boost: Boost) {
  require have_own_names(ducklings) and song.is_sung_by(ducklings)

  spec outlook = Outlook.of(ducklings, song)
  spec candidates = outlook.candidates(ducklings, song)
  spec is_useful = is_wanted(ducklings, song, boost) and causes_a_jump(ducklings, boost)
  claim if is_chance(song, candidates, outlook.boost_bars(song), boost) { is_useful }
  claim if is_useful {
    outlook.boost_bars(song).has(boost.bar) and any duckling in candidates {
      duckling.name == boost.name
        and just_enough(song, duckling, boost.bar) is some(least)
        and least.courage <= boost.courage
    }
  }

  finds_the_boosted(ducklings, boost, boost.name)
  if find(ducklings, boost.name) is some(duckling) {
    works_when_enough(ducklings, song, duckling, boost)
    if not has_stalled(ducklings, song) {
      outlook_laws.left_waiting_is_exact(ducklings, song, duckling)
      outlook_laws.search_follows_their_last_jump(ducklings, song, boost.bar)
    }

    // So what's wanted is just what the search goes through.
    prove is_wanted(ducklings, song, boost)
      == (candidates.has(duckling) and outlook.boost_bars(song).has(boost.bar))
    prove every other in candidates {
      if other.name == boost.name { identical(other, duckling) }
    }
  }
}

proof fn music_ignores_order(listed: [Duckling], shuffled: [Duckling]) {
  require have_own_names(listed) and is_permutation(listed, shuffled)
  claim music(listed) == music(shuffled)

  prove every bar in 0..=last_bar { identical(scene_at(listed, bar), scene_at(shuffled, bar)) } by {
    song_laws.order_never_matters(listed, shuffled, bar)
  }

  sum_same(
    range_list(0, last_bar + 1),
    bar => swimmers_at(listed, bar),
    bar => swimmers_at(shuffled, bar),
  )
}
