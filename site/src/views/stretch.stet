// What the timeline draws for a stretch of a song.
import ../rules/duckling { Bar, BarOrStart, Duckling, Name, last_bar }
import ../rules/song { Song }

// The bars that are in view, including both ends.
pub data Stretch { first: Bar, last: Bar } where first <= last

pub fn Stretch.size(self) -> Int { @last - @first + 1 }

pub fn Stretch.has(self, bar: Int) -> Bool { @first <= bar <= @last }

// Those of these bars that are in the stretch.
pub fn Stretch.clip(self, first: Bar, last: Bar) -> Stretch? {
  if last < @first or first > @last { return none }
  Stretch { first: max(first, @first), last: min(last, @last) }
}

// How far across the timeline a moment is, in percent. Bar 3.5 is the middle of bar 3.
pub fn Stretch.percent(self, bar: F64) -> F64 {
  ((bar - F64(@first)) * 100.0 / F64(@size())).round_to(3)
}

// What's shaded: each lull, and the rest of the day once the song has died out.
pub fn silences(song: Song, dies_out_after: BarOrStart?) -> List<Stretch> {
  var found = song.lulls().map(lull => Stretch { first: lull.first, last: lull.last })
  if dies_out_after is some(last_sound) {
    found.push(Stretch { first: last_sound + 1, last: last_bar })
  }

  found
}

// One swim or one rest, or the part of it that's in view.
pub data Run { key first: Int, last: Int, is_swim: Bool, starts_with_jump: Bool }

pub fn runs(song: Song, name: Name, stretch: Stretch) -> List<Run> {
  var found = List<Run>()
  for bar in stretch.first..=stretch.last {
    scene = song.scenes[bar]
    match scene.place_of(name) {
      :waiting => {}
      :swimming(bars) | :resting(bars) if bars > 1 and not found.is_empty() =>
        found[found.size - 1].last = bar
      else => found.push(Run {
        first: bar,
        last: bar,
        is_swim: scene.is_swimming(name),
        starts_with_jump: scene.has_jumped(name),
      })
    }
  }

  found
}

// A swimmer whom the duckling saw in the bar before it jumped.
pub data Dare { bar: Bar, swimmer: Name }

pub fn dares(song: Song, duckling: Duckling, stretch: Stretch) -> List<Dare> {
  var found = List<Dare>()
  for bar in stretch.first + 1..=stretch.last {
    if duckling.needs == 0 or not song.scenes[bar].has_jumped(duckling.name) { continue }
    for swimmer in duckling.watches {
      if song.scenes[bar - 1].is_swimming(swimmer) { found.push(Dare { bar, swimmer }) }
    }
  }

  found
}
