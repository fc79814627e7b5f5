// Steps on the way to the laws in outlook_laws.stet.
part of outlook_laws

proof fn silence_is_a_lull_or_lasts(song: Song, first: Bar, last: Bar) {
  require last >= first + 8 and every bar in first..=last { not song.scenes[bar].has_sound() }
  claim song.last_bar_with_sound() < first
    or (song.first_lull() is some(lull) and lull.first <= first)
  decreases last_bar - last

  if last < last_bar and not song.is_lull(first, last) {
    silence_is_a_lull_or_lasts(song, first, last + 1)
  }
}

// With no pattern, a boost is looked for after the last jump of those left waiting.
pub proof fn search_follows_their_last_jump(ducklings: [Duckling], song: Song, bar: Bar) {
  require song.is_sung_by(ducklings)
  claim Outlook.wanders.boost_bars(song).has(bar) == follows_their_last_jump(ducklings, bar)

  prove every name: Name {
    song.has_jump_from(241, name) != never_jumps_from(ducklings, name, 241)
  }
}

// Whoever is left waiting has long since rested when the day ends.
pub proof fn waits_to_the_end(ducklings: [Duckling], song: Song, name: Name) {
  require song.is_sung_by(ducklings)
    and is_left_waiting(ducklings, Outlook.of(ducklings, song), name)
  claim waits_from(ducklings, name, last_bar - 1)

  if Outlook.of(ducklings, song) is not :repeats(..) {
    grows_stale(ducklings, name, 241, last_bar - 1)
  }
}

const stalest = 2 * longest_stay + 1

// How far a duckling has come since its last jump.
spec fn staleness(ducklings: [Duckling], name: Name, bar: Int) -> Int {
  match place_at(ducklings, name, bar) {
    :swimming(bars) => bars
    :resting(bars) => longest_stay + bars
    :waiting => stalest
  }
}

proof fn grows_stale(ducklings: [Duckling], name: Name, from: Size, to: Size) {
  require from <= to <= last_bar
  require every bar in from + 1..=to { place_at(ducklings, name, bar) != :swimming(1) }
  claim staleness(ducklings, name, to) >= min(staleness(ducklings, name, from) + to - from, stalest)

  if to > from { grows_stale(ducklings, name, from, to - 1) }
}

proof fn jump_comes_round(song: Song, name: Name, from: Bar, period: Bar, start: Bar, jump: Bar) {
  require comes_round(song, from, period) and song.scenes[jump].has_jumped(name)
  require from <= jump and from <= start and start + period - 1 <= last_bar
  claim jumps_within(song, name, start, period)
  decreases max(0, max(start - jump, jump - (start + period - 1)))

  if jump < start {
    jump_comes_round(song, name, from, period, start, jump + period)
  } else if jump >= start + period {
    jump_comes_round(song, name, from, period, start, jump - period)
  }
}
