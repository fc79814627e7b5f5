// What the forecast and the strip mark in a song: its silences, swims, rests and dares.
import ../rules/duckling { Bar, BarOrStart, Duckling, Name, last_bar }
import ../rules/song { Song }
import ../rules/stretch { Stretch }

// What's shaded: each lull, and the rest of the day once the song has died out.
pub fn silences(song: Song, dies_out_after: BarOrStart?) -> List<Stretch> {
  var found = song.lulls()
  if dies_out_after is some(last_sound) {
    found.push(Stretch { first: last_sound + 1, last: last_bar })
  }

  found
}

// One swim or one rest, or the part of it that's in view.
pub data Run { bars: Stretch, is_swim: Bool, starts_with_jump: Bool }

pub fn runs(song: Song, name: Name, shown: Stretch) -> List<Run> {
  var found = List<Run>()
  for bar in shown.first..=shown.last {
    scene = song.scenes[bar]
    match scene.place_of(name) {
      :waiting => {}
      :swimming(bars) | :resting(bars) if bars > 1 and not found.is_empty() =>
        found[found.size - 1].bars.last = bar
      else => found.push(Run {
        bars: Stretch { first: bar, last: bar },
        is_swim: scene.is_swimming(name),
        starts_with_jump: scene.has_jumped(name),
      })
    }
  }

  found
}

// A swimmer whom the duckling saw in the bar before it jumped.
pub data Dare { bar: Bar, swimmer: Name }

pub fn dares(song: Song, duckling: Duckling, shown: Stretch) -> List<Dare> {
  var found = List<Dare>()
  for bar in shown.first + 1..=shown.last {
    if duckling.needs == 0 or not song.scenes[bar].has_jumped(duckling.name) { continue }
    for swimmer in duckling.watches {
      if song.scenes[bar - 1].is_swimming(swimmer) { found.push(Dare { bar, swimmer }) }
    }
  }

  found
}
