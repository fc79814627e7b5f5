// The grid in which a duckling's one-bar part is written.
import icons { Icon }
import ../music/composer
import ../music/notes
import ../music/part { Row, Step, rows, steps }
import ../music/voice { Voice }
import ../rules/duckling { Duckling }
import ../state/audition
import ../state/nest
import ../state/player

// The Tab key stops at this one cell, and the arrows move it.
var cursor_step: Step = 0
var cursor_row: Row = 1

fn toggle(step: Step, row: Row) {
  (@cursor_step, @cursor_row) = (step, row)
  nest.change_selected(it => it.part = part.toggled(it.part, step, row))
  audition.one_step(nest.selected, step)
}

fn move_cursor(key: KeyEvent) {
  match key.key {
    "ArrowLeft" => @cursor_step = max(@cursor_step - 1, 0)
    "ArrowRight" => @cursor_step = min(@cursor_step + 1, steps - 1)
    "ArrowDown" => @cursor_row = max(@cursor_row - 1, 1)
    "ArrowUp" => @cursor_row = min(@cursor_row + 1, rows)
    else => return
  }

  key.prevent_default()
  Window.focus("cell-{@cursor_step}-{@cursor_row}")
}

fn set_voice(voice: Voice) {
  nest.change_selected(it => it.voice = voice)
  audition.whole_part(nest.selected)
}

fn make_up_a_part() {
  var rng = nest.new_rng()
  made_up = composer.compose(nest.selected.voice, edit rng)
  nest.change_selected(it => it.part = made_up)
  audition.whole_part(nest.selected)
}

pub view PartEditor(duckling: Duckling) {
  <div class="tools">
    <label>
      "Sings"
      <select value={duckling.voice} on.change={set_voice(value)}>
        for voice in Voice.all { <option value={voice.name}>{voice.label}</option> }
      </select>
    </label>
    <button
      class="ghost icon"
      aria-label="Hear this part"
      data-tip="Hear this part"
      disabled={player.is_playing}
      on.click={audition.whole_part(duckling)}
    >
      <Icon name={icons.volume_2}/>
    </button>
    <button
      class="ghost icon"
      aria-label="Make up a part"
      data-tip="Make up a part"
      on.click={make_up_a_part()}
    >
      <Icon name={icons.dices}/>
    </button>
    <button
      class="ghost icon"
      aria-label="Clear the part"
      data-tip="Clear the part"
      on.click={nest.change_selected(it => it.part = part.silence)}
    >
      <Icon name={icons.eraser}/>
    </button>
  </div>
  <Grid duckling={duckling}/>
}

view Grid(duckling: Duckling) {
  live sung_step = if player.is_playing and player.scene.is_swimming(duckling.name) {
    some(player.position % steps)
  } else {
    none
  }

  <div
    class="grid"
    role="group"
    aria-label="{duckling.name.label}'s part"
    on.keydown={move_cursor(event)}
  >
    for row in reverse 1..=rows {
      label = notes.row_label(duckling.voice, nest.brood.mood, row)
      <span aria-hidden="true">{label}</span>
      for step in 0..steps {
        <button
          id="cell-{step}-{row}"
          class="plain cell"
          class.shaded={step / 4 % 2 == 0}
          class.sung={@sung_step == step}
          aria-label="{label}, step {step + 1}"
          aria-pressed={part.row_at(duckling.part, step) == row}
          tabindex={if step == @cursor_step and row == @cursor_row { 0 } else { -1 }}
          on.click={toggle(step, row)}
        ></button>
      }
    }
  </div>
}
