// What's true of every press of "Everybody in". Nothing here runs.
import ./duckling { Bar, Duckling, Name, find, have_own_names }
import ./everybody_in { is_brought_in, is_topped_up }
import ./song { Song, scene_at }
import ./song_laws { place_at }

part lemmas/everybody_in

// The ducklings and their song before a press, the bar that it's for, and the ducklings after it.
data Press { before: List<Duckling>, song: Song, bar: Bar, after: List<Duckling> }

spec fn Press.is_real(self) -> Bool {
  have_own_names(@before)
    and @song.is_sung_by(@before)
    and is_brought_in(@after, @before, @song, @bar)
}

// Whoever would have waited through the bar jumps in it. Every swim and rest goes on as it would.
pub proof fn whoever_would_wait_jumps(press: Press, name: Name) {
  require press.is_real() and find(press.before, name) is not none

  spec was = place_at(press.before, name, press.bar)
  claim place_at(press.after, name, press.bar) == if was == :waiting { :swimming(1) } else { was }

  earlier_bars_are_kept(press, press.bar - 1)
  finds_the_topped_up(press, name)
}

// Only the boosts in that bar change, and only for those that would have waited through it. Each
// then has exactly what it needs, counting those that it saw in the bar before.
pub proof fn only_what_is_lacking_is_given(press: Press, lane: Size) {
  require press.is_real() and lane < press.before.size

  spec bar = press.bar
  spec was = press.before[lane]
  spec now = press.after[lane]
  spec seen = was.watches.count(name => place_at(press.before, name, bar - 1) is :swimming(_))
  claim identical(now, Duckling { ..was, boosts: now.boosts })
  claim every other: Bar {
    other == bar or now.boosts.get(other) == was.boosts.get(other)
  }

  claim if place_at(press.before, was.name, bar) == :waiting {
    now.boost_in(bar) > was.boost_in(bar) and seen + now.boost_in(bar) == was.needs
  } else {
    identical(now, was)
  }
}

// No boost has anything to spare: with any less, its duckling would wait.
pub proof fn less_would_not_do(press: Press, lane: Size, meaner: Duckling) {
  require press.is_real() and lane < press.before.size
  require press.after[lane].boost_in(press.bar) != press.before[lane].boost_in(press.bar)
  require identical(meaner, Duckling { ..press.after[lane], boosts: meaner.boosts })
  require meaner.boost_in(press.bar) < press.after[lane].boost_in(press.bar)
  claim scene_at(press.after, press.bar - 1).next_place(meaner, press.bar) == :waiting

  earlier_bars_are_kept(press, press.bar - 1)
}

// No earlier bar of the song changes.
pub proof fn earlier_bars_are_kept(press: Press, bar: Size) {
  require press.is_real() and bar < press.bar
  claim scene_at(press.after, bar) == scene_at(press.before, bar)

  if bar > 0 {
    earlier_bars_are_kept(press, bar - 1)
    prove every name: Name {
      place_at(press.after, name, bar) == place_at(press.before, name, bar)
    } by {
      finds_the_topped_up(press, name)
    }
  }
}

// The message's two lists are those whose boost has changed, and those that still aren't in the
// pond. The button is disabled when the first is empty.
pub proof fn the_right_ones_are_named(press: Press, lane: Size) {
  require press.is_real() and lane < press.before.size

  spec name = press.before[lane].name
  claim everybody_in.boosts(press.before, press.song, press.bar).any(boost => boost.name == name)
    == (press.after[lane].boost_in(press.bar) != press.before[lane].boost_in(press.bar))
  claim everybody_in.resting(press.before, press.song, press.bar).has(name)
    == not scene_at(press.after, press.bar).is_swimming(name)

  whoever_would_wait_jumps(press, name)
}
