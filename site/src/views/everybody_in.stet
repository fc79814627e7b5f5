// The button that brings the whole brood in, in the bar that's heard next.
import icons { Icon }
import widgets/toasts
import ../rules/everybody_in { bring_in, resting }
import ../state/boosts
import ../state/cue
import ../state/nest
import ./words

pub fn press() {
  bar = boosts.for_everybody.first()?.bar else return

  // The message is worded first, since the change leaves nobody who needs a boost.
  boosted = boosts.for_everybody.map(boost => boost.name)
  message = words.brought_in(boosted, resting(nest.brood.ducklings, nest.song, bar), bar)

  // As one change, it's one step of Undo, and the day is only worked out again once.
  nest.change(brood => bring_in(edit brood, nest.song, bar))
  cue.correct(boosted_into: bar)
  toasts.show(message)
}

pub view EverybodyIn() {
  <button class="everybody" disabled={boosts.for_everybody.is_empty()} on.click={press()}>
    <Icon name={icons.sparkles}/>"Everybody in"
  </button>
}
