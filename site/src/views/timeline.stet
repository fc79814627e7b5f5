// The forecast: a lane for each duckling, under a chart of who is in the pond.
import icons { Icon }
import extra/sortable { Sortable }
import ../music/part { steps }
import ../rules/duckling { last_bar }
import ../state/boosts
import ../state/nest
import ../state/player
import ./gesture { Gesture }
import ./lanes { Badge, Boosts, Dares, Lane }
import ./marks { silences }
import ./viewport { Spot, across, lanes_top, waves_height, width_of }

// In fewer bars than this, a silence's label would run over its end.
const bars_for_a_label = 5

pub view Timeline() {
  <section class="timeline" aria-label="Forecast">
    <Pager/>
    <Sortable
      class="names"
      items={nest.brood.ducklings}
      id={duckling => duckling.name}
      name={duckling => duckling.name.label}
      label="Lanes"
      on.move={nest.move_lane(value.id, value.before)}
    >
      view row(duckling) {
        <span
          class="lane-name duck-{duckling.name.name}"
          class.selected={duckling.name == nest.selected.name}
        >
          {duckling.name.label}
        </span>
      }
    </Sortable>
    <Chart/>
  </section>
}

view Chart() {
  // The pointer is kept, and not its spot, since the page may turn under it.
  var pointer: PointerEvent? = none
  live aim = @pointer.map(event => gesture_at(viewport.spot_under(event)))

  // allow(a11y): the playback buttons and the Boosts row do the same things from the keyboard.
  <svg
    class="chart"
    height={viewport.height}
    role="img"
    aria-label="Bars {viewport.shown.first} to {viewport.shown.last}"
    on.pointermove={@pointer = if event.touch { none } else { event }}
    on.pointerleave={@pointer = none}
    on.click={click(viewport.spot_under(event))}
  >
    <PassageBand/>
    <Ruler/>
    <Waves/>
    <Silences/>
    for duckling in nest.brood.ducklings { <Lane duckling={duckling}/> }
    for duckling in nest.brood.ducklings { <Dares duckling={duckling}/> }
    <Playhead/>
    for duckling in nest.brood.ducklings { <Boosts duckling={duckling}/> }
    if @aim is some(:give(boost)) { <Badge kind={:offered} boost={boost}/> }
  </svg>
  if @aim is some(aim) { <p class="hint">{aim.hint()}</p> }
}

fn gesture_at(spot: Spot) -> Gesture {
  lane = if spot.lane is some(at) { nest.brood.ducklings.get(at) } else { none }
  gesture.at(nest.song, lane, spot.bar)
}

fn click(spot: Spot) {
  if spot.lane is some(at) { nest.select(nest.brood.ducklings[at].name) }
  match gesture_at(spot) {
    :go_to(bar) => player.go_to_bar(bar)
    :give(boost) => boosts.give(boost)
    :take_back(boost) => nest.change_selected(it => it.take_back_boost(boost.bar))
  }
}

view Pager() {
  <div class="pager">
    <h2>"Forecast"</h2>
    <button
      class="ghost icon small"
      aria-label="Earlier bars"
      disabled={viewport.shown.first == 1}
      on.click={viewport.turn_back()}
    >
      <Icon name={icons.chevron_left}/>
    </button>
    <button
      class="ghost icon small"
      aria-label="Later bars"
      disabled={viewport.shown.last == last_bar}
      on.click={viewport.turn_on()}
    >
      <Icon name={icons.chevron_right}/>
    </button>
  </div>
}

view PassageBand() {
  if nest.brood.passage is some(passage) and viewport.shown.overlap(passage) is some(seen) {
    (x, width) = (across(F64(seen.first)), width_of(F64(seen.size())))
    <rect class="passage" x="{x}%" width="{width}%" height={viewport.height}/>
    <rect
      class="passage-ruler"
      x="{x}%"
      y={waves_height + 4}
      width="{width}%"
      height={lanes_top - waves_height - 4}
    />
  }
}

view Ruler() {
  for bar in viewport.shown.first..=viewport.shown.last {
    x = across(F64(bar))
    <line
      class="bar-line"
      class.strong={bar % 4 == 1}
      x1="{x}%"
      x2="{x}%"
      y1={waves_height + 4}
      y2={viewport.height}
    />
    if bar % 4 == 1 {
      <text class="bar-number" x="{x}%" dx="4" y={lanes_top - 6}>{bar}</text>
    }
  }
}

// Each swimmer adds a block to its bar's stack.
view Waves() {
  for bar in viewport.shown.first..=viewport.shown.last {
    <g class="wave" data-bar={bar}>
      for level, name in nest.song.scenes[bar].swimmers() key name {
        <rect
          class="duck-{name.name}"
          x="{across(F64(bar) + 0.06)}%"
          y={waves_height - 5 * (level + 1)}
          width="{width_of(0.88)}%"
          height="4"
          rx="2"
        />
      }
    </g>
  }
}

view Silences() {
  for silence in silences(nest.song, nest.dies_out_after) key silence.first {
    seen = viewport.shown.overlap(silence) else continue
    x = across(F64(seen.first))
    <rect
      class="silence"
      x="{x}%"
      width="{width_of(F64(seen.size()))}%"
      height={waves_height}
      rx="6"
    />
    if seen.size() >= bars_for_a_label {
      <text class="silence-label" x="{x}%" dx="10" y="27">"silence"</text>
    }
  }
}

view Playhead() {
  live x = across(max(1.0, player.moment / F64(steps)))

  if viewport.shown.has(max(1, player.bar)) {
    <line class="playhead" x1="{@x}%" x2="{@x}%" y1="0" y2={viewport.height}/>
  }
}
