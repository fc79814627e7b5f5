// What's true of every song. Nothing here runs: `stet prove` checks it for all broods.
import ./duckling { Bar, Duckling, Name, find, have_own_names, last_bar }
import ./scene { Place, Scene }
import ./song { forecast, scene_at }

part lemmas/song

pub spec fn place_at(ducklings: [Duckling], name: Name, bar: Int) -> Place {
  scene_at(ducklings, bar).place_of(name)
}

// A duckling jumps exactly when it's rested, and saw enough of the others in the bar before.
pub proof fn jumps_when_dared(ducklings: [Duckling], duckling: Duckling, bar: Bar) {
  require find(ducklings, duckling.name) == duckling

  spec was = place_at(ducklings, duckling.name, bar - 1)
  spec is_rested = was == :waiting or (was is :resting(bars) and bars >= duckling.rest_bars)
  spec seen = duckling.watches.count(name => place_at(ducklings, name, bar - 1) is :swimming(_))
  spec boost = duckling.boosts.get(bar) else 0
  claim (place_at(ducklings, duckling.name, bar) == :swimming(1))
    == (is_rested and seen + boost >= duckling.needs)
}

// Nobody gets into the pond without a jump, or rests without a swim.
pub proof fn waiting_ends_with_a_jump(ducklings: [Duckling], name: Name, bar: Bar) {
  require place_at(ducklings, name, bar - 1) == :waiting
  claim place_at(ducklings, name, bar) is :waiting | :swimming(1)
}

// After a jump come exactly the set bars of swimming, then exactly the set bars of rest, and then
// the duckling is waiting or has jumped again.
pub proof fn stays_are_exact(ducklings: [Duckling], duckling: Duckling, jump: Bar, later: Size) {
  require find(ducklings, duckling.name) == duckling
  require place_at(ducklings, duckling.name, jump) == :swimming(1) and jump + later <= last_bar

  spec place = place_at(ducklings, duckling.name, jump + later)
  spec swim = duckling.swim_bars
  spec rest = duckling.rest_bars
  claim if later < swim { place is :swimming(bars) and bars == later + 1 }
  claim if swim <= later < swim + rest { place is :resting(bars) and bars == later - swim + 1 }
  claim if later == swim + rest { place is :waiting | :swimming(1) }

  if later > 0 { stays_are_exact(ducklings, duckling, jump, later - 1) }
}

// The brood may be listed in any order, and every bar comes out the same.
pub proof fn order_never_matters(listed: [Duckling], shuffled: [Duckling], bar: Int) {
  require have_own_names(listed) and is_permutation(listed, shuffled)
  claim scene_at(listed, bar) == scene_at(shuffled, bar)

  if 0 < bar <= last_bar {
    order_never_matters(listed, shuffled, bar - 1)
    prove every name: Name { place_at(listed, name, bar) == place_at(shuffled, name, bar) } by {
      finds_the_same(listed, shuffled, name)
    }
  }
}

pub proof fn forecast_ignores_order(listed: [Duckling], shuffled: [Duckling]) {
  require have_own_names(listed) and is_permutation(listed, shuffled)
  claim identical(forecast(listed), forecast(shuffled))

  prove every bar in 0..=last_bar {
    identical(forecast(listed).scenes[bar], forecast(shuffled).scenes[bar])
  } by {
    order_never_matters(listed, shuffled, bar)
  }
}

// Only a boost ends a stall: without one, nobody would ever swim again.
pub proof fn silence_lasts(ducklings: [Duckling], scene: Scene, bar: Bar) {
  require not scene.has_sound()
  require every duckling in ducklings { duckling.needs > 0 and duckling.boost_in(bar) == 0 }
  claim not scene.next(ducklings, bar).has_sound()

  prove every name: Name { not scene.is_swimming(name) }
  prove every duckling in ducklings { scene.seen_by(duckling) == 0 }
}
