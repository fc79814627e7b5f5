// What becomes of the song, and the boost that's suggested for it.
import icons { Icon }
import ../rules/duckling { Boost, boosted }
import ../rules/outlook { Outlook }
import ../rules/song { forecast }
import ../state/boosts
import ../state/looping
import ../state/nest
import ../state/player
import ./viewport
import ./words

live is_stalled = nest.outlook is :stalls(..)

// What's said of the suggestion, after the verdict.
live suggestion_said = nest.suggestion.map(boost => {
  braver = boosted(nest.brood.ducklings, boost)
  smallest = words.smallest_boost(boost)
  prospect = words.prospect(nest.outlook, Outlook.of(braver, forecast(braver))) else return smallest
  "{smallest} {prospect}"
})

// If the playhead has gone past the boost, it goes back to play the new jump, unless Loop is on.
fn accept(boost: Boost) {
  boosts.give(boost)
  if looping.passage is none and player.bar >= boost.bar {
    player.go_to_bar(boost.bar - 1)
    player.play()
  }

  viewport.bring_into_view(boost.bar)
}

pub view Verdict() {
  <div
    class="verdict"
    class.stalled={@is_stalled}
    class.urgent={@is_stalled and player.has_ended}
    tabindex="-1"
  >
    <p role="status">
      <strong>{words.verdict(nest.outlook, nest.left_waiting)}</strong>
      if @suggestion_said is some(said) { " " <span>{said}</span> }
    </p>
    if nest.suggestion is some(boost) {
      <button class="boost" on.click={accept(boost)}>
        <Icon name={icons.sparkles}/>"Boost {boost.name.label} by {boost.courage}"
      </button>
    }
  </div>
}
