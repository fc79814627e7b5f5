// A duckling's boosts, and a button that gives it one for the coming bar.
import icons { Icon }
import ../rules/advice
import ../rules/duckling { Bar, Duckling }
import ../state/nest
import ../state/player

pub view BoostEditor(duckling: Duckling) {
  live offer = if Bar.of(player.bar + 1) is some(bar) {
    advice.just_enough(nest.song, duckling, bar)
  } else {
    none
  }

  <div class="boosts" role="group" aria-label="Boosts" tabindex="-1">
    <span>"Boosts"</span>
    <div class="chips">
      <button
        class="small"
        disabled={@offer is none}
        on.click={if @offer is some(boost) { nest.give(boost) }}
      >
        <Icon name={icons.sparkles}/>"Jump next bar"
      </button>
      for bar in duckling.boosts.keys().sorted() {
        <button
          class="small ghost given"
          aria-label="Take back the boost in bar {bar}"
          on.click={nest.change_selected(it => it.take_back_boost(bar))}
        >
          "+{duckling.boost_in(bar)} in bar {bar}"<Icon name={icons.x}/>
        </button>
      }
    </div>
  </div>
}
