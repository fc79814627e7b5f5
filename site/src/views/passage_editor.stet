// The fields in which a passage's bars are typed, the button that clears it, and the Loop switch.
import icons { Icon }
import widgets/toasts
import ../rules/duckling { Bar, last_bar }
import ../rules/passage { with_first, with_last }
import ../state/looping
import ../state/nest
import ../state/player

pub view PassageEditor() {
  live picked = nest.brood.passage

  <div class="passage-editor" role="group" aria-label="Passage" tabindex="-1">
    <BarField
      label="From bar"
      bar={@picked?.first}
      on.enter={nest.pick(with_first(@picked, value))}
    />
    <BarField label="To bar" bar={@picked?.last} on.enter={nest.pick(with_last(@picked, value))}/>
    <button
      class="ghost icon small"
      aria-label="Clear the passage"
      data-tip="Clear the passage"
      disabled={@picked is none}
      on.click={nest.pick(none)}
    >
      <Icon name={icons.x}/>
    </button>
    <label>
      <input
        type="checkbox"
        role="switch"
        disabled={@picked is none}
        checked={looping.passage is not none}
        on.change={looping.switch(checked)}
      />
      "Loop"
    </label>
  </div>
}

// It waits for the whole number, so that typing one is one step to undo.
view BarField(label: Str, bar: Bar?, on.enter: Bar) {
  fn enter(typed: Str) {
    if typed.trim().to_int() is some(number) and Bar.of(number) is some(entered) {
      on.enter(entered)
    } else {
      toasts.show("A bar is a whole number from 1 to {last_bar}.", kind: :error)
    }
  }

  <label>
    {label}
    <input
      inputmode="numeric"
      autocomplete="off"
      value={bar.map(number => "{number}") else ""}
      on.change={enter(value)}
    />
  </label>
}
