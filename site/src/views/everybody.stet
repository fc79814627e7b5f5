// The button that brings the whole brood in, in the bar that's heard next.
import icons { Icon }
import widgets/toasts
import ../rules/chorus
import ../state/nest
import ../state/player
import ./words

live lacking = if player.next_bar is some(bar) {
  chorus.boosts(nest.brood.ducklings, nest.song, bar).map(boost => boost.name)
} else {
  []
}

pub fn bring_in() {
  bar = player.next_bar else return
  if @lacking.is_empty() { return }
  toasts.show(words.brought_in(@lacking, chorus.resting(nest.brood.ducklings, nest.song, bar), bar))

  // As one change, it's one step of Undo, and the day is only worked out again once.
  nest.change(brood => chorus.bring_in(edit brood, nest.song, bar))
}

pub view EverybodyIn() {
  <button class="everybody" disabled={@lacking.is_empty()} on.click={bring_in()}>
    <Icon name={icons.sparkles}/>"Everybody in"
  </button>
}
