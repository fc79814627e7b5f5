// The boosts that are on offer for the bar that's heard next, and the giving of one.
import ../rules/duckling { Boost }
import ../rules/everybody_in
import ../rules/song { just_enough }
import ./cue
import ./nest
import ./player

// What "Jump next bar" would give.
pub live for_selected = if player.next_bar is some(bar) {
  just_enough(nest.song, nest.selected, bar)
} else {
  none
}

// What "Everybody in" would give.
pub live for_everybody = if player.next_bar is some(bar) {
  everybody_in.boosts(nest.brood.ducklings, nest.song, bar)
} else {
  []
}

pub fn jump_next_bar() {
  if @for_selected is some(boost) { give(boost) }
}

pub fn give(boost: Boost) {
  nest.change(brood => brood.boost(boost))
  nest.select(boost.name)
  cue.correct(boosted_into: boost.bar)
}
