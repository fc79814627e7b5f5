// What's true of every boost, and of every suggestion. Nothing here runs.
import ./duckling {
  Bar, Boost, Duckling, Name, boosted, find, have_own_names, in_fixed_order, last_bar, longest_stay,
}
import ./outlook { Outlook, has_stalled }
import ./outlook_laws { follows_their_last_jump, is_left_waiting, is_long_silence }
import ./song { Song, forecast, just_enough, music, scene_at, swimmers_at }
import ./song_laws
import ./suggestion { comes_before, is_chance, suggest }

part lemmas/suggestion

// The boost's duckling jumps in its bar, and wouldn't have without it.
spec fn causes_a_jump(ducklings: [Duckling], boost: Boost) -> Bool {
  scene_at(boosted(ducklings, boost), boost.bar).has_jumped(boost.name)
    and not scene_at(ducklings, boost.bar).has_jumped(boost.name)
}

// After a stall, a boost has to come later than the last jump before the silence, and by the ninth
// empty bar. In any other song it has to be for a duckling that's left waiting, and no earlier than
// the pattern. With no pattern, it has to come after every jump by those left waiting.
spec fn is_wanted(ducklings: [Duckling], song: Song, boost: Boost) -> Bool {
  outlook = Outlook.of(ducklings, song)
  if outlook is :stalls(last_jump, last_sound, _) { return last_jump < boost.bar <= last_sound + 9 }
  if not is_left_waiting(ducklings, outlook, boost.name) { return false }
  if outlook is :repeats(from, _) {
    boost.bar >= from
  } else {
    follows_their_last_jump(ducklings, boost.bar)
  }
}

// `ties` has every boost of this size that may be suggested, by bar and then by name.
spec fn are_the_ties(ducklings: [Duckling], song: Song, courage: Int, ties: [Boost]) -> Bool {
  outlook = Outlook.of(ducklings, song)
  ties.strictly_sorted(comes_before) and every boost: Boost {
    ties.has(boost)
      == (boost.courage == courage
        and is_chance(song, outlook.candidates(ducklings, song), outlook.boost_bars(song), boost))
  }
}

// A suggested boost always causes a jump that wouldn't have happened without it.
pub proof fn suggestion_causes_a_jump(ducklings: [Duckling], song: Song, boost: Boost) {
  require have_own_names(ducklings) and song.is_sung_by(ducklings)
  require suggest(ducklings, song) == boost
  claim causes_a_jump(ducklings, boost)

  chances_are_wanted(ducklings, song, boost)
}

// A boost changes nothing before its own bar.
pub proof fn past_is_kept(ducklings: [Duckling], boost: Boost, bar: Size) {
  require bar < boost.bar
  claim scene_at(boosted(ducklings, boost), bar) == scene_at(ducklings, bar)

  if bar > 0 {
    past_is_kept(ducklings, boost, bar - 1)
    prove every name: Name {
      scene_at(boosted(ducklings, boost), bar).place_of(name)
        == scene_at(ducklings, bar).place_of(name)
    } by {
      finds_the_boosted(ducklings, boost, name)
    }
  }
}

// Whether or not the song stalls, the suggestion is wanted, and no smaller boost that's wanted
// would make its duckling jump.
pub proof fn suggestion_is_smallest(ducklings: [Duckling], song: Song, other: Boost) {
  require have_own_names(ducklings) and song.is_sung_by(ducklings)
  claim if suggest(ducklings, song) is some(boost) { is_wanted(ducklings, song, boost) }
  claim if is_wanted(ducklings, song, other) and causes_a_jump(ducklings, other) {
    suggest(ducklings, song) is some(boost) and boost.courage <= other.courage
  }

  chances_are_wanted(ducklings, song, other)
  if suggest(ducklings, song) is some(boost) { chances_are_wanted(ducklings, song, boost) }
}

// After a stall, the suggestion comes later than every jump before the silence, so taking it can't
// undo one of those.
pub proof fn suggestion_spoils_nothing(ducklings: [Duckling], song: Song, boost: Boost) {
  require suggest(ducklings, song) == boost
  claim if Outlook.of(ducklings, song) is :stalls(_, _, next_jump) {
    every bar in boost.bar..(next_jump else last_bar + 1) { not song.scenes[bar].has_jump() }
  }
}

// Once a stall's suggestion is taken, no long silence comes before its jump.
pub proof fn suggestion_comes_in_time(ducklings: [Duckling], song: Song, boost: Boost, first: Bar) {
  require have_own_names(ducklings) and song.is_sung_by(ducklings)
  require has_stalled(ducklings, song) and suggest(ducklings, song) == boost
  require first <= boost.bar
  claim not is_long_silence(boosted(ducklings, boost), first)

  suggestion_causes_a_jump(ducklings, song, boost)
  outlook_laws.long_silence_is_a_stall(ducklings, song, first)
  prove every bar in 0..boost.bar {
    scene_at(boosted(ducklings, boost), bar) == scene_at(ducklings, bar)
  } by {
    past_is_kept(ducklings, boost, bar)
  }
}

// The suggestion is one of the first 32 boosts that are as small. None of those gives more music,
// and none before it gives as much.
pub proof fn suggestion_gives_most_music(
  ducklings: [Duckling],
  song: Song,
  boost: Boost,
  ties: [Boost],
) {
  require have_own_names(ducklings) and song.is_sung_by(ducklings)
  require suggest(ducklings, song) == boost and are_the_ties(ducklings, song, boost.courage, ties)

  spec most = music(boosted(ducklings, boost))
  claim ties.first_items(32).has(boost)
  claim every other in ties.first_items(32) { music(boosted(ducklings, other)) <= most }
  claim every other in ties {
    if comes_before(other, boost) { music(boosted(ducklings, other)) < most }
  }

  // Only one list has those boosts in that order, so it's the one that the search goes through.
  spec found = suggestion.ties(ducklings, song)
  prove every other in ties { found.has(other) }
  same_members_sorted(ties, found, comes_before)
}

// The boosts that tie with the suggestion, as `are_the_ties` picks them, are all those of its size
// that are wanted and work.
pub proof fn ties_are_wanted(ducklings: [Duckling], song: Song, boost: Boost, other: Boost) {
  require have_own_names(ducklings) and song.is_sung_by(ducklings)
  require suggest(ducklings, song) == boost and other.courage == boost.courage

  spec outlook = Outlook.of(ducklings, song)
  claim is_chance(song, outlook.candidates(ducklings, song), outlook.boost_bars(song), other)
    == (is_wanted(ducklings, song, other) and causes_a_jump(ducklings, other))

  chances_are_wanted(ducklings, song, other)
}

// The brood may be listed in any order, and it gets the same suggestion.
pub proof fn suggestion_ignores_order(listed: [Duckling], shuffled: [Duckling]) {
  require have_own_names(listed) and is_permutation(listed, shuffled)
  claim suggest(listed, forecast(listed)) == suggest(shuffled, forecast(shuffled))

  song_laws.forecast_ignores_order(listed, shuffled)
  prove identical(in_fixed_order(listed), in_fixed_order(shuffled))

  // So the same boosts are tried, and each gives as much music either way.
  spec first = suggestion.ties(listed, forecast(listed))
  prove identical(first, suggestion.ties(shuffled, forecast(shuffled)))
  prove every boost in first {
    music(boosted(listed, boost)) == music(boosted(shuffled, boost))
  } by {
    permutation_map(listed, shuffled, duckling => duckling.after(boost))
    music_ignores_order(boosted(listed, boost), boosted(shuffled, boost))
  }
}

// Every lull that's first in its song gets a suggestion. So does any other stall, unless the day
// ends before the last swimmer could have rested.
pub proof fn stall_gets_a_suggestion(ducklings: [Duckling], song: Song) {
  require song.is_sung_by(ducklings) and not ducklings.is_empty()
  require Outlook.of(ducklings, song) is :stalls(_, last_sound, next_jump)
    and (next_jump is not none or last_sound + longest_stay < last_bar)
  claim suggest(ducklings, song) is not none

  if Outlook.of(ducklings, song) is :stalls(_, last_sound, _) {
    spec first = ducklings[0]
    spec eighth_empty = last_sound + longest_stay
    song_laws.rest_follows_a_swim(ducklings, first.name, eighth_empty)
    prove song.scenes[eighth_empty].is_ready(first)

    // It's free to jump in the ninth empty bar and doesn't, so a boost would make it.
    prove identical(find(ducklings, first.name), some(first))
    prove not song.scenes[eighth_empty + 1].has_jumped(first.name)
    prove just_enough(song, first, eighth_empty + 1) is not none
  }
}

// If the music goes on and leaves anybody waiting, there's a suggestion.
pub proof fn waiting_gets_a_suggestion(ducklings: [Duckling], song: Song, name: Name) {
  require song.is_sung_by(ducklings) and not has_stalled(ducklings, song)
  require find(ducklings, name) is not none
  require is_left_waiting(ducklings, Outlook.of(ducklings, song), name)
  claim suggest(ducklings, song) is not none

  if find(ducklings, name) is some(duckling) {
    outlook_laws.left_waiting_is_exact(ducklings, song, duckling)
    outlook_laws.waits_to_the_end(ducklings, song, name)
    outlook_laws.search_follows_their_last_jump(ducklings, song, last_bar)
    prove Outlook.of(ducklings, song).boost_bars(song).has(last_bar)
    prove just_enough(song, duckling, last_bar) is not none
  }
}
