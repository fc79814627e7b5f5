// What's true of every change to a brood. Nothing here runs.
import ./brood { Brood }
import ./duckling { Name }
import ./song { forecast }
import ./suggestion { suggest }
import ./suggestion_laws

fn moved(take brood: Brood, name: Name, before: Name?) -> Brood {
  brood.move(name, before)
  brood
}

// Wherever a lane is dropped, the song and the suggestion stay as they were.
pub proof fn moving_a_lane_keeps_the_song(brood: Brood, name: Name, before: Name?) {
  spec listed = brood.ducklings
  spec shuffled = moved(brood, name, before).ducklings
  claim forecast(shuffled) == forecast(listed)
  claim suggest(shuffled, forecast(shuffled)) == suggest(listed, forecast(listed))

  suggestion_laws.suggestion_ignores_order(listed, shuffled)
}
