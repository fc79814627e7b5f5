// A brood's whole day, bar by bar. The sound, the picture and the timeline are all read from this.
import ./duckling { Bar, BarOrStart, Boost, Duckling, Name, last_bar, longest_stay }
import ./scene { Scene, all_waiting }
import ./stretch { Stretch }

// There's a scene for each bar, and one for bar 0.
pub data Song { scenes: List<Scene> } where scenes.size == last_bar + 1

// The definition of a song, which the laws are stated about.
pub spec fn scene_at(ducklings: [Duckling], bar: Int) -> Scene {
  if bar <= 0 or bar > last_bar { return all_waiting() }
  scene_at(ducklings, bar - 1).next(ducklings, bar)
}

// The bars that each duckling swims in the whole day, added up over the brood.
pub spec fn music(ducklings: [Duckling]) -> Int {
  range_list(0, last_bar + 1).sum(bar => swimmers_at(ducklings, bar))
}

pub spec fn swimmers_at(ducklings: [Duckling], bar: Int) -> Int {
  opaque
  Name.all.count(name => scene_at(ducklings, bar).is_swimming(name))
}

pub spec fn Song.is_sung_by(self, ducklings: [Duckling]) -> Bool {
  every bar in 0..=last_bar { identical(@scenes[bar], scene_at(ducklings, bar)) }
}

pub fn forecast(ducklings: [Duckling]) -> Song {
  claim result.is_sung_by(ducklings)

  var scenes: List<Scene> = [all_waiting()]
  for bar in 1..=last_bar { scenes.push(scenes[bar - 1].next(ducklings, bar)) }

  Song { scenes }
}

pub fn Song.last_jump_up_to(self, last: BarOrStart) -> BarOrStart {
  claim result <= last and (result == 0 or @scenes[result].has_jump())
  claim every bar in result + 1..=last { not @scenes[bar].has_jump() }

  @scenes[..=last].find_last_where(scene => scene.has_jump()) else 0
}

pub fn Song.last_jump_by(self, names: [Name]) -> BarOrStart {
  claim result == 0 or any name in names { @scenes[result].has_jumped(name) }
  claim every bar in result + 1..=last_bar {
    every name in names { not @scenes[bar].has_jumped(name) }
  }

  @scenes.find_last_where(scene => names.any(name => scene.has_jumped(name))) else 0
}

pub fn Song.last_bar_with_sound(self) -> BarOrStart {
  claim result == 0 or @scenes[result].has_sound()
  claim every bar in result + 1..=last_bar { not @scenes[bar].has_sound() }

  @scenes.find_last_where(scene => scene.has_sound()) else 0
}

// The last bar with a swimmer, if the pond is then empty for good. An empty pond is only a pause if
// some duckling needs nobody.
pub fn Song.dies_out_after(self, ducklings: [Duckling]) -> BarOrStart? {
  if @scenes[last_bar].has_sound() or ducklings.any(duckling => duckling.needs == 0) { return none }

  @last_bar_with_sound()
}

pub fn Song.has_jump_from(self, from: Size, name: Name) -> Bool {
  claim result == any bar in from..=last_bar { @scenes[bar].has_jumped(name) }

  for bar in from..=last_bar {
    if @scenes[bar].has_jumped(name) { return true }
  }

  false
}

pub fn Song.first_lull(self) -> Stretch? {
  claim if result is some(lull) {
    @is_lull(lull.first, lull.last) and (lull.first == 1 or @scenes[lull.first - 1].has_sound())
  }

  claim every first: Bar {
    every last: Bar {
      if @is_lull(first, last) { result is some(lull) and lull.first <= first }
    }
  }

  @lulls().first()
}

// Each lull from its first bar to its last, in order.
pub fn Song.lulls(self) -> List<Stretch> {
  claim every lull in result {
    @is_lull(lull.first, lull.last) and (lull.first == 1 or @scenes[lull.first - 1].has_sound())
  }

  claim every first: Bar {
    every last: Bar {
      if @is_lull(first, last) {
        any lull in result { lull.first <= first and lull.last == last }
      }
    }
  }

  claim result.strictly_sorted((one, later) => one.first < later.first)

  var found = List<Stretch>(), empty_from = 1
  for bar in 1..=last_bar {
    invariant 1 <= empty_from <= bar and (empty_from == 1 or @scenes[empty_from - 1].has_sound())
    invariant every empty in empty_from..bar { not @scenes[empty].has_sound() }
    invariant every lull in found {
      lull.first < empty_from
        and @is_lull(lull.first, lull.last)
        and (lull.first == 1 or @scenes[lull.first - 1].has_sound())
    }

    invariant every first: Bar {
      every last: Bar {
        if last + 1 < bar and @is_lull(first, last) {
          any lull in found { lull.first <= first and lull.last == last }
        }
      }
    }

    if not @scenes[bar].has_sound() { continue }
    if bar - empty_from > longest_stay { found.push(Stretch { first: empty_from, last: bar - 1 }) }
    empty_from = bar + 1
  }

  found
}

// The pond is empty in these bars, which is longer than any rest, and then somebody jumps in.
pub spec fn Song.is_lull(self, first: Bar, last: Bar) -> Bool {
  last - first + 1 > longest_stay
    and last < last_bar
    and @scenes[last + 1].has_sound()
    and every bar in first..=last { not @scenes[bar].has_sound() }
}

// The boost that's just enough for a jump in `bar`. There's none if the duckling isn't free to
// jump then, or will jump anyway.
pub fn just_enough(song: Song, duckling: Duckling, bar: Bar) -> Boost? {
  before = song.scenes[bar - 1]
  courage = before.shortfall(duckling, bar)
  if courage == 0 or not before.is_ready(duckling) { return none }
  Boost { name: duckling.name, bar, courage }
}
