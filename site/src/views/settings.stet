// The time of day and the tempo.
import icons { Icon }
import ../music/mood { Mood }
import ../rules/brood { Tempo, fastest, slowest }
import ../state/nest

pub view Settings() {
  // A drag is saved only when it ends, so that it's one step to undo.
  var dragged_to: Int? = none

  fn set_tempo(tempo: Int) {
    @dragged_to = none
    nest.change(brood => brood.tempo = Tempo(tempo))
  }

  // The browser reports no change if the thumb is let go where it began.
  fn end_drag() {
    if @dragged_to is some(tempo) { set_tempo(tempo) }
  }

  live tempo: Int = @dragged_to else nest.brood.tempo

  <div class="settings">
    <label class="tempo">
      <input
        type="range"
        aria-label="Tempo"
        min={slowest}
        max={fastest}
        value={@tempo}
        on.input={@dragged_to = value}
        on.change={set_tempo(value)}
        on.pointerup={end_drag()}
        on.pointercancel={end_drag()}
        on.blur={@dragged_to = none}
      />
      <output>"{@tempo} bpm"</output>
    </label>
    <div class="segmented" role="group" aria-label="Time of day">
      for mood in Mood.all {
        <button
          class="icon"
          aria-label={mood.label}
          data-tip={mood.label}
          aria-pressed={mood == nest.brood.mood}
          on.click={nest.change(brood => brood.mood = mood)}
        >
          match mood {
            :morning => <Icon name={icons.sun}/>
            :dusk => <Icon name={icons.sunset}/>
            :night => <Icon name={icons.moon}/>
          }
        </button>
      }
    </div>
  </div>
}
