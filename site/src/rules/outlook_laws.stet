// What's true of every outlook, and of those it leaves waiting. Nothing here runs.
import ./duckling { Bar, Duckling, Name, find, have_own_names, last_bar, longest_stay }
import ./outlook { Outlook, comes_round, has_stalled }
import ./song { Song, scene_at }
import ./song_laws { place_at }

part lemmas/outlook

spec fn is_empty_in(ducklings: [Duckling], bar: Int) -> Bool {
  every name: Name { place_at(ducklings, name, bar) is not :swimming(_) }
}

// The pond is empty for 9 bars from this one, which a listener takes for a stall.
pub spec fn is_long_silence(ducklings: [Duckling], first: Bar) -> Bool {
  first + 8 <= last_bar and every bar in first..=first + 8 { is_empty_in(ducklings, bar) }
}

// From that bar to the end of the day, the duckling neither swims nor rests.
pub spec fn waits_from(ducklings: [Duckling], name: Name, from: Int) -> Bool {
  every bar in from..=last_bar { place_at(ducklings, name, bar) == :waiting }
}

pub spec fn never_jumps_from(ducklings: [Duckling], name: Name, from: Int) -> Bool {
  every bar in from..=last_bar { place_at(ducklings, name, bar) != :swimming(1) }
}

// It waits in every bar of the pattern, or makes no jump after bar 240 if there's none.
pub spec fn is_left_waiting(ducklings: [Duckling], outlook: Outlook, name: Name) -> Bool {
  if outlook is :repeats(from, _) { return waits_from(ducklings, name, from) }
  never_jumps_from(ducklings, name, 241)
}

// With no pattern, none of those left waiting jumps in this bar, or later.
pub spec fn follows_their_last_jump(ducklings: [Duckling], bar: Bar) -> Bool {
  every name: Name {
    if never_jumps_from(ducklings, name, 241) { never_jumps_from(ducklings, name, bar) }
  }
}

spec fn jumps_within(song: Song, name: Name, start: Int, bars: Int) -> Bool {
  any bar in start..start + bars { song.scenes[bar].has_jumped(name) }
}

// A song stalls exactly when it has a lull, or everyone needs somebody and the pond stays empty
// from some bar on.
pub proof fn stalls_when_silent(ducklings: [Duckling], song: Song) {
  require song.is_sung_by(ducklings)

  spec outlook = Outlook.of(ducklings, song)
  spec has_lull = any first: Bar {
    any last: Bar { song.is_lull(first, last) }
  }

  spec dies_out = is_empty_in(ducklings, last_bar)
    and every duckling in ducklings { duckling.needs > 0 }
  claim (outlook is :stalls(..)) == (has_lull or dies_out)
  claim (outlook is :stalls(_, _, some(_))) == has_lull
  claim (song.dies_out_after(ducklings) is not none) == dies_out

  // The bars that the page names are the last with a swimmer before the silence, and the next jump.
  claim if outlook is :stalls(_, last_sound, next_jump) {
    (last_sound == 0 or not is_empty_in(ducklings, last_sound))
      and every bar in last_sound + 1..(next_jump else last_bar + 1) { is_empty_in(ducklings, bar) }
  }

  claim if outlook is :stalls(_, last_sound, some(next_jump)) {
    next_jump > last_sound + 9 and song.scenes[next_jump].has_jump()
  }

  // The search starts from the last jump before the silence.
  claim if outlook is :stalls(last_jump, last_sound, _) {
    last_jump <= last_sound
      and (last_jump == 0 or song.scenes[last_jump].has_jump())
      and every bar in last_jump + 1..=last_sound { not song.scenes[bar].has_jump() }
  }
}

// No long silence is overlooked. The song is said to stall there, if it hasn't already.
pub proof fn long_silence_is_a_stall(ducklings: [Duckling], song: Song, first: Bar) {
  require have_own_names(ducklings) and song.is_sung_by(ducklings)
  claim if is_long_silence(ducklings, first) {
    Outlook.of(ducklings, song) is :stalls(_, last_sound, _) and last_sound < first
  }

  if is_long_silence(ducklings, first) {
    silence_is_a_lull_or_lasts(song, first, first + 8)

    // One that needed nobody would have rested by the ninth bar, and jumped.
    prove every duckling in ducklings { duckling.needs > 0 } by {
      song_laws.rest_follows_a_swim(ducklings, duckling.name, first + 7)
      song_laws.jumps_when_dared(ducklings, duckling, first + 8)
    }
  }
}

// In a song that doesn't stall, a duckling is said to be left waiting exactly when it is.
pub proof fn left_waiting_is_exact(ducklings: [Duckling], song: Song, duckling: Duckling) {
  require song.is_sung_by(ducklings) and ducklings.has(duckling)
  require not has_stalled(ducklings, song)

  spec outlook = Outlook.of(ducklings, song)
  spec name = duckling.name
  claim outlook.left_waiting(ducklings, song).has(duckling)
    == is_left_waiting(ducklings, outlook, name)

  if outlook is :repeats(from, period) and not song.has_jump_from(from, name) {
    // Without a jump it only gets staler, so if it's ever where it was, that's waiting.
    grows_stale(ducklings, name, from, from + period)

    // A round later, it is where it was.
    prove song.scenes[from] == song.scenes[from + period]
    prove waits_from(ducklings, name, from)
  }
}

// If the page says that the music goes on, somebody isn't left waiting.
pub proof fn somebody_carries_on(ducklings: [Duckling], song: Song) {
  require have_own_names(ducklings) and song.is_sung_by(ducklings)
  require not has_stalled(ducklings, song)

  spec left_waiting = Outlook.of(ducklings, song).left_waiting(ducklings, song)
  claim any duckling in ducklings { not left_waiting.has(duckling) }

  prove every duckling in ducklings {
    if left_waiting.has(duckling) {
      place_at(ducklings, duckling.name, last_bar) == :waiting and duckling.needs > 0
    }
  } by {
    left_waiting_is_exact(ducklings, song, duckling)
    if left_waiting.has(duckling) { waits_to_the_end(ducklings, song, duckling.name) }
    prove identical(find(ducklings, duckling.name), some(duckling))
  }
}

// Anyone who isn't left waiting jumps in every round of the pattern.
pub proof fn the_others_keep_jumping(
  ducklings: [Duckling],
  song: Song,
  duckling: Duckling,
  start: Bar,
) {
  spec outlook = Outlook.of(ducklings, song)

  require ducklings.has(duckling) and not outlook.left_waiting(ducklings, song).has(duckling)

  claim if outlook is :repeats(from, period) and from <= start and start + period - 1 <= last_bar {
    jumps_within(song, duckling.name, start, period)
  }

  if outlook is :repeats(from, period) and from <= start and start + period - 1 <= last_bar {
    prove every bar in from..=last_bar {
      if song.scenes[bar].has_jumped(duckling.name) {
        jumps_within(song, duckling.name, start, period)
      }
    } by {
      jump_comes_round(song, duckling.name, from, period, start, bar)
    }
  }
}
