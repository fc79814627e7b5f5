// What's true of every outlook, and of those it leaves waiting. Nothing here runs.
import ./duckling { Bar, Duckling, Name, find, have_own_names, last_bar, longest_stay }
import ./laws { place_at }
import ./outlook { Outlook, comes_round, has_stalled }
import ./song { Song, scene_at }

// From that bar to the end of the day, the duckling neither swims nor rests.
pub spec fn waits_from(ducklings: [Duckling], name: Name, from: Int) -> Bool {
  every bar in from..=last_bar { place_at(ducklings, name, bar) == :waiting }
}

pub spec fn never_jumps_from(ducklings: [Duckling], name: Name, from: Int) -> Bool {
  every bar in from..=last_bar { place_at(ducklings, name, bar) != :swimming(1) }
}

// It waits in every bar of the pattern, or makes no jump after bar 240 if there's none.
pub spec fn is_left_waiting(ducklings: [Duckling], outlook: Outlook, name: Name) -> Bool {
  if outlook is :repeats(from, _) { return waits_from(ducklings, name, from) }
  never_jumps_from(ducklings, name, 241)
}

// A song stalls exactly when it has a lull, or everyone needs somebody and the pond stays empty
// from some bar on.
pub proof fn stalls_when_silent(ducklings: [Duckling], song: Song) {
  require song.is_sung_by(ducklings)

  spec outlook = Outlook.of(ducklings, song)
  spec has_lull = any first: Bar {
    any last: Bar { song.is_lull(first, last) }
  }

  spec dies_out = is_empty_in(ducklings, last_bar)
    and every duckling in ducklings { duckling.needs > 0 }
  claim (outlook is :stalls(..)) == (has_lull or dies_out)
  claim (outlook is :stalls(_, _, some(_))) == has_lull
  claim (song.dies_out_after(ducklings) is not none) == dies_out

  // The bars that the page names are the last with a swimmer before the silence, and the next jump.
  claim if outlook is :stalls(_, last_sound, next_jump) {
    (last_sound == 0 or not is_empty_in(ducklings, last_sound))
      and every bar in last_sound + 1..(next_jump else last_bar + 1) { is_empty_in(ducklings, bar) }
  }

  claim if outlook is :stalls(_, last_sound, some(next_jump)) {
    next_jump > last_sound + 9 and song.scenes[next_jump].has_jump()
  }

  // The search starts from the last jump before the silence.
  claim if outlook is :stalls(last_jump, last_sound, _) {
    last_jump <= last_sound
      and (last_jump == 0 or song.scenes[last_jump].has_jump())
      and every bar in last_jump + 1..=last_sound { not song.scenes[bar].has_jump() }
  }
}

spec fn is_empty_in(ducklings: [Duckling], bar: Int) -> Bool {
  every name: Name { place_at(ducklings, name, bar) is not :swimming(_) }
}

// The pond is empty for 9 bars from this one, which a listener takes for a stall.
pub spec fn is_long_silence(ducklings: [Duckling], first: Bar) -> Bool {
  first + 8 <= last_bar and every bar in first..=first + 8 { is_empty_in(ducklings, bar) }
}

// No long silence is overlooked. The song is said to stall there, if it hasn't already.
pub proof fn long_silence_is_a_stall(ducklings: [Duckling], song: Song, first: Bar) {
  require have_own_names(ducklings) and song.is_sung_by(ducklings)
  claim if is_long_silence(ducklings, first) {
    Outlook.of(ducklings, song) is :stalls(_, last_sound, _) and last_sound < first
  }

  if is_long_silence(ducklings, first) {
    silence_is_a_lull_or_lasts(song, first, first + 8)

    // One that needed nobody would have rested by the ninth bar, and jumped.
    prove every duckling in ducklings { duckling.needs > 0 } by {
      rest_follows_a_swim(ducklings, duckling.name, first + 7)
      laws.jumps_when_dared(ducklings, duckling, first + 8)
    }
  }
}

proof fn silence_is_a_lull_or_lasts(song: Song, first: Bar, last: Bar) {
  require last >= first + 8 and every bar in first..=last { not song.scenes[bar].has_sound() }
  claim song.last_bar_with_sound() < first
    or (song.first_lull() is some(lull) and lull.first <= first)
  decreases last_bar - last

  if last < last_bar and not song.is_lull(first, last) {
    silence_is_a_lull_or_lasts(song, first, last + 1)
  }
}

pub proof fn rest_follows_a_swim(ducklings: [Duckling], name: Name, bar: Size) {
  claim if scene_at(ducklings, bar).place_of(name) is :resting(bars) {
    bar > bars and scene_at(ducklings, bar - bars).is_swimming(name)
  }

  if bar > 0 { rest_follows_a_swim(ducklings, name, bar - 1) }
}

// In a song that doesn't stall, a duckling is said to be left waiting exactly when it is.
pub proof fn left_waiting_is_exact(ducklings: [Duckling], song: Song, duckling: Duckling) {
  require song.is_sung_by(ducklings) and ducklings.has(duckling)
  require not has_stalled(ducklings, song)

  spec outlook = Outlook.of(ducklings, song)
  spec name = duckling.name
  claim outlook.left_waiting(ducklings, song).has(duckling)
    == is_left_waiting(ducklings, outlook, name)

  if outlook is :repeats(from, period) and not song.has_jump_from(from, name) {
    // Without a jump it only gets staler, so if it's ever where it was, that's waiting.
    grows_stale(ducklings, name, from, from + period)

    // A round later, it is where it was.
    prove song.scenes[from] == song.scenes[from + period]
    prove waits_from(ducklings, name, from)
  }
}

// None of those that make no jump after bar 240 jumps in this bar, or later.
pub spec fn follows_their_last_jump(ducklings: [Duckling], bar: Bar) -> Bool {
  every name: Name {
    if never_jumps_from(ducklings, name, 241) { never_jumps_from(ducklings, name, bar) }
  }
}

// With no pattern, those are the bars in which a boost is looked for.
pub proof fn search_follows_their_last_jump(ducklings: [Duckling], song: Song, bar: Bar) {
  require song.is_sung_by(ducklings)
  claim Outlook.wanders.boost_bars(song).has(bar) == follows_their_last_jump(ducklings, bar)

  prove every name: Name {
    song.has_jump_from(241, name) != never_jumps_from(ducklings, name, 241)
  }
}

// Whoever is left waiting has long since rested when the day ends.
pub proof fn waits_to_the_end(ducklings: [Duckling], song: Song, name: Name) {
  require song.is_sung_by(ducklings)
    and is_left_waiting(ducklings, Outlook.of(ducklings, song), name)
  claim waits_from(ducklings, name, last_bar - 1)

  if Outlook.of(ducklings, song) is not :repeats(..) {
    grows_stale(ducklings, name, 241, last_bar - 1)
  }
}

const stalest = 2 * longest_stay + 1

// How far a duckling has come since its last jump.
spec fn staleness(ducklings: [Duckling], name: Name, bar: Int) -> Int {
  match place_at(ducklings, name, bar) {
    :swimming(bars) => bars
    :resting(bars) => longest_stay + bars
    :waiting => stalest
  }
}

proof fn grows_stale(ducklings: [Duckling], name: Name, from: Size, to: Size) {
  require from <= to <= last_bar
  require every bar in from + 1..=to { place_at(ducklings, name, bar) != :swimming(1) }
  claim staleness(ducklings, name, to) >= min(staleness(ducklings, name, from) + to - from, stalest)

  if to > from { grows_stale(ducklings, name, from, to - 1) }
}

// Anyone who isn't left waiting jumps in every round of the pattern.
pub proof fn the_others_keep_jumping(
  ducklings: [Duckling],
  song: Song,
  duckling: Duckling,
  start: Bar,
) {
  spec outlook = Outlook.of(ducklings, song)

  require ducklings.has(duckling) and not outlook.left_waiting(ducklings, song).has(duckling)

  claim if outlook is :repeats(from, period) and from <= start and start + period - 1 <= last_bar {
    jumps_within(song, duckling.name, start, period)
  }

  if outlook is :repeats(from, period) and from <= start and start + period - 1 <= last_bar {
    prove every bar in from..=last_bar {
      if song.scenes[bar].has_jumped(duckling.name) {
        jumps_within(song, duckling.name, start, period)
      }
    } by {
      jump_comes_round(song, duckling.name, from, period, start, bar)
    }
  }
}

spec fn jumps_within(song: Song, name: Name, start: Int, bars: Int) -> Bool {
  any bar in start..start + bars { song.scenes[bar].has_jumped(name) }
}

proof fn jump_comes_round(song: Song, name: Name, from: Bar, period: Bar, start: Bar, jump: Bar) {
  require comes_round(song, from, period) and song.scenes[jump].has_jumped(name)
  require from <= jump and from <= start and start + period - 1 <= last_bar
  claim jumps_within(song, name, start, period)
  decreases max(0, max(start - jump, jump - (start + period - 1)))

  if jump < start {
    jump_comes_round(song, name, from, period, start, jump + period)
  } else if jump >= start + period {
    jump_comes_round(song, name, from, period, start, jump - period)
  }
}

// If the page says that the music goes on, somebody isn't left waiting.
pub proof fn somebody_carries_on(ducklings: [Duckling], song: Song) {
  require have_own_names(ducklings) and song.is_sung_by(ducklings)
  require not has_stalled(ducklings, song)

  spec left_waiting = Outlook.of(ducklings, song).left_waiting(ducklings, song)
  claim any duckling in ducklings { not left_waiting.has(duckling) }

  prove every duckling in ducklings {
    if left_waiting.has(duckling) {
      place_at(ducklings, duckling.name, last_bar) == :waiting and duckling.needs > 0
    }
  } by {
    left_waiting_is_exact(ducklings, song, duckling)
    if left_waiting.has(duckling) { waits_to_the_end(ducklings, song, duckling.name) }
    prove identical(find(ducklings, duckling.name), some(duckling))
  }
}
