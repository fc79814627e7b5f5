// What becomes of a song: where it first stalls, or else how it goes on.
import ./duckling { Bar, BarOrStart, Duckling, Name, last_bar, longest_stay }
import ./song { Song }
import ./stretch { Stretch }

// In a song with no pattern, a duckling that makes no jump after this bar is left waiting.
const midday = 240

pub type Outlook =
  // It stalls at its first lull, which `next_jump` ends, or else where it dies out. The other two
  // bars are the last before that silence, and are 0 if nobody has jumped by then.
  | stalls(last_jump: BarOrStart, last_sound: BarOrStart, next_jump: Bar?)
  | repeats(from: Bar, period: Bar)
  // It's still finding new patterns when the day ends.
  | wanders

pub fn Outlook.of(ducklings: [Duckling], song: Song) -> Outlook {
  claim (result is :stalls(..)) == has_stalled(ducklings, song)
  claim if result is :stalls(last_jump, last_sound, _) { last_jump <= last_sound < last_bar }
  claim if not has_stalled(ducklings, song) { result == pattern_of(song) }

  if song.first_lull() is some(lull) { return stall_after(song, lull.first - 1, lull.last + 1) }
  if song.dies_out_after(ducklings) is some(last_sound) {
    return stall_after(song, last_sound, none)
  }

  pattern_of(song)
}

fn stall_after(song: Song, last_sound: BarOrStart, next_jump: Bar?) -> Outlook {
  :stalls(song.last_jump_up_to(last_sound), last_sound, next_jump)
}

pub spec fn has_stalled(ducklings: [Duckling], song: Song) -> Bool {
  song.first_lull() is not none or song.dies_out_after(ducklings) is not none
}

pub spec fn comes_round(song: Song, from: Bar, period: Bar) -> Bool {
  every bar in from..=last_bar - period { song.scenes[bar] == song.scenes[bar + period] }
}

// The same bars come round from `from` to the end of the day, and are heard three times in full.
pub spec fn is_pattern(song: Song, from: Bar, period: Bar) -> Bool {
  last_bar - from + 1 >= 3 * period and comes_round(song, from, period)
}

// The outlook of a song that doesn't stall.
pub fn pattern_of(song: Song) -> Outlook {
  claim result is not :stalls(..)
  claim if result is :repeats(from, period) { is_pattern(song, from, period) }

  // No pattern is missed, none is shorter, and none that's as short begins earlier.
  claim every length: Bar {
    every start: Bar {
      if is_pattern(song, start, length) {
        result is :repeats(from, period)
          and (period < length or (period == length and from <= start))
      }
    }
  }

  for period in 1..=last_bar / 3 {
    from = repeats_from(song, period)

    // A pattern counts once it has been heard three times.
    if from + 3 * period <= last_bar + 1 { return :repeats(from, period) }
  }

  :wanders
}

// The first bar from which each scene comes round again after `period` bars.
fn repeats_from(song: Song, period: Bar) -> Bar {
  claim comes_round(song, result, period)
  claim every start in 1..result { not comes_round(song, start, period) }

  for bar in reverse 1..=last_bar - period {
    if song.scenes[bar] != song.scenes[bar + period] { return bar + 1 }
  }

  1
}

// Those that the music goes on without. That's only said of a song that doesn't stall.
pub fn Outlook.left_waiting(self, ducklings: [Duckling], song: Song) -> List<Duckling> {
  ducklings.filter(duckling => @leaves_waiting(duckling.name, song))
}

fn Outlook.leaves_waiting(self, name: Name, song: Song) -> Bool {
  match self {
    :stalls(..) => false
    :repeats(from, _) => not song.has_jump_from(from, name)
    :wanders => not song.has_jump_from(midday + 1, name)
  }
}

// Those that a boost may be suggested for.
pub fn Outlook.candidates(self, ducklings: [Duckling], song: Song) -> List<Duckling> {
  if self is :stalls(..) { ducklings } else { @left_waiting(ducklings, song) }
}

// The bars in which a boost may be suggested. After a stall they end with the ninth empty bar, by
// which everyone has rested, and after which a boost would leave a lull.
pub fn Outlook.boost_bars(self, song: Song) -> Stretch {
  // There's always at least one such bar.
  proved require if self is :stalls(last_jump, last_sound, _) { last_jump <= last_sound < last_bar }
  claim never panics

  match self {
    :stalls(last_jump, last_sound, _) => Stretch {
      first: last_jump + 1,
      last: min(last_sound + longest_stay + 1, last_bar),
    }
    :repeats(from, _) => Stretch { first: from, last: last_bar }
    :wanders => {
      left_waiting = Name.all.filter(name => @leaves_waiting(name, song))
      Stretch { first: song.last_jump_by(left_waiting) + 1, last: last_bar }
    }
  }
}
