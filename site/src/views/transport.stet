// The buttons that move the playhead, and "Everybody in".
import icons { Icon }
import ../state/player
import ./everybody_in { EverybodyIn }

pub view Transport() {
  <div class="transport" role="group" aria-label="Playback">
    <button class="primary play" on.click={player.toggle()}>
      if player.is_playing {
        <Icon name={icons.pause}/>"Pause"
      } else {
        <Icon name={icons.play}/>"Play"
      }
    </button>
    <button
      class="ghost icon"
      aria-label="Back to the start"
      data-tip="Back to the start"
      on.click={player.rewind()}
    >
      <Icon name={icons.skip_back}/>
    </button>
    <button
      class="ghost icon"
      aria-label="Previous bar"
      data-tip="Previous bar"
      on.click={player.go_to_bar(player.bar - 1)}
    >
      <Icon name={icons.step_back}/>
    </button>
    <button
      class="ghost icon"
      aria-label="Next bar"
      data-tip="Next bar"
      on.click={player.go_to_bar(player.bar + 1)}
    >
      <Icon name={icons.step_forward}/>
    </button>
    <EverybodyIn/>
    <p class="now">
      <strong>
        if player.bar == 0 { "Ready" } else { "Bar {player.bar}" }
      </strong>
      " {player.scene.swimmers().size} in the pond"
    </p>
  </div>
}
