// A strip of all the day's bars, which shows how many swim in each.
import ../rules/duckling { Bar, Name, last_bar }
import ../rules/passage { between }
import ../rules/stretch { Stretch }
import ../state/nest
import ../state/player
import ./marks { silences }
import ./scale { across, width_of }
import ./viewport
import ./words

const day = Stretch { first: 1, last: last_bar }

// These are in pixels. The bars' numbers go below the swimmers.
const swimmers_height = 24
const height = 36

// Each bar is a step of the outline, as high as it has swimmers.
live outline = nest.song.scenes[1..].map(scene => "V{-scene.swimmers().size}h1").join("")

// A pointer that's down on the strip. It has `picked` bars once it has moved enough to be a drag.
data Hold { began: PointerEvent, picked: Stretch? = none }

pub view Strip() {
  // A drag is saved only when it ends, so that it's one step to undo.
  var hold: Hold? = none
  var hovered: Bar? = none

  fn move(pointer: PointerEvent) {
    @hovered = if pointer.touch { none } else { bar_under(pointer) }
    if edit @hold is some(hold) and hold.began.id == pointer.id {
      if hold.picked is not none or is_drag(hold.began, pointer) {
        hold.picked = between(bar_under(hold.began), bar_under(pointer))
      }
    }
  }

  fn let_go(pointer: PointerEvent) {
    if @hold?.began.id != pointer.id { return }
    move(pointer)
    held = @hold.take() else return
    if held.picked is some(picked) {
      nest.pick(picked)
    } else {
      player.go_to_bar(bar_under(held.began))
    }
  }

  <svg
    class="strip"
    height={height}
    role="slider"
    tabindex="0"
    aria-label="Playhead"
    aria-valuemin="0"
    aria-valuemax={last_bar}
    aria-valuenow={player.bar}
    aria-valuetext="Bar {player.bar}, {player.scene.swimmers().size} in the pond"
    on.keydown={press(event)}
    on.pointerdown={if event.button == 0 { @hold = Hold { began: event } }}
    on.pointermove={move(event)}
    on.pointerup={let_go(event)}
    on.pointercancel={@hold = none}
    on.pointerleave={@hovered = none}
  >
    <Drawing passage={if @hold?.picked is some(picked) { picked } else { nest.brood.passage }}/>
  </svg>
  if @hold?.picked is some(picked) {
    <p class="day-hint">"Pick {words.passage(picked)}"</p>
  } else if @hovered is some(bar) {
    <p class="day-hint">"Go to bar {bar}, or drag"</p>
  }
}

// A bar is less than two pixels wide, so a click that wobbles would otherwise pick a passage.
fn is_drag(from: PointerEvent, to: PointerEvent) -> Bool {
  (to.x - from.x).abs() >= if from.touch { 5.0 } else { 3.0 }
}

fn bar_under(pointer: PointerEvent) -> Bar {
  (1.0 + pointer.x / pointer.width * F64(last_bar)).floor().to_int_clamped(1, last_bar)
}

fn press(key: KeyEvent) {
  if key.alt or key.ctrl or key.meta { return }
  bar = match key.key {
    "ArrowLeft" | "ArrowDown" => player.bar - 1
    "ArrowRight" | "ArrowUp" => player.bar + 1
    "PageDown" => player.bar - viewport.shown.size()
    "PageUp" => player.bar + viewport.shown.size()
    "Home" => 1
    "End" => last_bar
    else => return
  }

  key.prevent_default()
  player.go_to_bar(bar)
}

view Drawing(passage: Stretch?) {
  <rect class="day-ground" width="100%" height={swimmers_height}/>
  for silence in silences(nest.song, nest.dies_out_after) key silence.first {
    <Band class="day-silence" bars={silence} height={swimmers_height}/>
  }
  <svg
    height={swimmers_height}
    viewBox="0 {-Name.all.size} {last_bar} {Name.all.size}"
    preserveAspectRatio="none"
  >
    <path class="day-swimmers" d="M0 0{@outline}V0Z"/>
  </svg>
  for bar in 1..=last_bar by 60 {
    <text class="day-number" x="{across(day, F64(bar))}%" dx="3" y={height - 2}>{bar}</text>
  }
  if passage is some(picked) {
    <Band class="day-passage" bars={picked} height={height}/>
  }
  <Band class="day-in-view" bars={viewport.shown} height={swimmers_height}/>
  if nest.suggestion is some(boost) {
    <circle class="day-boost" cx="{middle_of(boost.bar)}%" cy="6" r="4"/>
  }

  x = middle_of(max(1, player.bar))

  <line class="day-playhead" x1="{x}%" x2="{x}%" y1="0" y2={height}/>
}

fn middle_of(bar: Int) -> F64 { across(day, F64(bar) + 0.5) }

view Band(bars: Stretch, ...rect) {
  <rect x="{across(day, F64(bars.first))}%" width="{width_of(day, F64(bars.size()))}%" .../>
}
