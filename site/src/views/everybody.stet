// The button that brings the whole brood in, in the bar that's heard next.
import icons { Icon }
import widgets/toasts
import ../rules/chorus
import ../state/nest
import ../state/player
import ./words

pub fn bring_in() {
  bar = player.next_bar else return
  if player.hanging_back.is_empty() { return }
  resting = chorus.resting(nest.brood.ducklings, nest.song, bar)
  toasts.show(words.brought_in(player.hanging_back, resting, bar))
  player.bring_everybody_in()
}

pub view EverybodyIn() {
  <button class="everybody" disabled={player.hanging_back.is_empty()} on.click={bring_in()}>
    <Icon name={icons.sparkles}/>"Everybody in"
  </button>
}
