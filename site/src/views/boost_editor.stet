// A duckling's boosts, and a button that gives it one for the coming bar.
import icons { Icon }
import ../rules/duckling { Duckling }
import ../state/boosts
import ../state/nest

pub view BoostEditor(duckling: Duckling) {
  <div class="boosts" role="group" aria-label="Boosts" tabindex="-1">
    <span>"Boosts"</span>
    <div class="chips">
      <button
        class="small"
        disabled={boosts.for_selected is none}
        on.click={boosts.jump_next_bar()}
      >
        <Icon name={icons.sparkles}/>"Jump next bar"
      </button>
      for bar in duckling.boosts.keys().sorted() {
        <button
          class="small ghost given"
          aria-label="Take back the boost in bar {bar}"
          on.click={nest.change_selected(it => it.take_back_boost(bar))}
        >
          "+{duckling.boost_in(bar)} in bar {bar}"<Icon name={icons.x}/>
        </button>
      }
    </div>
  </div>
}
