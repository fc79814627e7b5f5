// The forecast: a lane for each duckling, under a chart of who is in the pond.
import icons { Icon }
import extra/sortable { Sortable }
import ../music/part { steps }
import ../rules/duckling { Bar, Boost, Duckling, Name, last_bar }
import ../state/nest
import ../state/player
import ./stretch { Stretch, dares, runs }

// These heights are in pixels. timeline.css has to agree, for the names beside the lanes.
const waves_height = 44
const lanes_top = 66
const lane_height = 24

var span = 40
var wanted_first = 1

live first = Bar(@wanted_first.clamp(1, last_bar - @span + 1))
live shown = Stretch { first: @first, last: @first + @span - 1 }
live height = lanes_top + lane_height * nest.brood.ducklings.size

task fit_the_window {
  loop {
    @span = if Window.size().0 < 700 { 16 } else { 40 }
    await Window.wait_for(["resize"])
  }
}

// The timeline turns its page ahead of the playhead, unless the person has paged away from it.
task follow_the_playhead {
  var last = player.bar, seeks = player.seeks
  loop {
    await until player.bar != last or player.seeks != seeks
    is_lost = if player.seeks == seeks {
      @shown.has(last) and player.bar >= @first + @span * 3 / 4
    } else {
      not @shown.has(player.bar)
    }

    if is_lost { turn_to(player.bar) }
    (last, seeks) = (player.bar, player.seeks)
  }
}

// The first bar is kept on a multiple of four, so that the ruler's numbers stay in their places.
fn turn_to(bar: Int) { @wanted_first = (bar - 2).floor_div(4) * 4 + 1 }

pub fn bring_into_view(bar: Int) {
  if not @shown.has(bar) { turn_to(bar) }
}

fn across(bar: F64) -> F64 { @shown.percent(bar) }

fn width_of(bars: F64) -> F64 { across(F64(@first) + bars) }

fn lane_middle(name: Name) -> Int {
  lanes_top + lane_height * (nest.brood.names().find(name) else 0) + lane_height / 2
}

pub view Timeline() {
  <section class="timeline" aria-label="Forecast">
    <Pager/>
    <Sortable
      class="names"
      items={nest.brood.ducklings}
      id={duckling => duckling.name}
      name={duckling => duckling.name.label}
      label="Lanes"
      on.move={nest.change(brood => brood.move(value.id, value.before))}
    >
      view row(duckling) {
        <span
          class="lane-name duck-{duckling.name.name}"
          class.selected={duckling.name == nest.selected.name}
        >
          {duckling.name.label}
        </span>
      }
    </Sortable>
    <svg class="chart" height={@height} role="img" aria-label="Bars {@first} to {@shown.last}">
      <Ruler/>
      <Waves/>
      <Silence/>
      for duckling in nest.brood.ducklings { <Lane duckling={duckling}/> }
      for duckling in nest.brood.ducklings { <Dares duckling={duckling}/> }
      for duckling in nest.brood.ducklings { <Boosts duckling={duckling}/> }
      <Playhead/>
    </svg>
  </section>
}

view Pager() {
  <div class="pager">
    <h2>"Forecast"</h2>
    <button
      class="ghost icon small"
      aria-label="Earlier bars"
      disabled={@first == 1}
      on.click={@wanted_first = @first - @span / 2}
    >
      <Icon name={icons.chevron_left}/>
    </button>
    <button
      class="ghost icon small"
      aria-label="Later bars"
      disabled={@shown.last == last_bar}
      on.click={@wanted_first = @first + @span / 2}
    >
      <Icon name={icons.chevron_right}/>
    </button>
  </div>
}

view Ruler() {
  for bar in @first..=@shown.last {
    x = across(F64(bar))
    <line
      class="bar-line"
      class.strong={bar % 4 == 1}
      x1="{x}%"
      x2="{x}%"
      y1={waves_height + 4}
      y2={@height}
    />
    if bar % 4 == 1 {
      <text class="bar-number" x="{x}%" dx="4" y={lanes_top - 6}>{bar}</text>
    }
  }
}

// Each swimmer adds a block to its bar's stack.
view Waves() {
  for bar in @first..=@shown.last {
    <g class="wave" data-bar={bar}>
      for level, name in nest.song.scenes[bar].swimmers() key name {
        <rect
          class="duck-{name.name}"
          x="{across(F64(bar) + 0.06)}%"
          y={waves_height - 5 * (level + 1)}
          width="{width_of(0.88)}%"
          height="4"
          rx="2"
        />
      }
    </g>
  }
}

view Lane(duckling: Duckling) {
  live middle = lane_middle(duckling.name)

  <g class="lane duck-{duckling.name.name}" class.selected={duckling.name == nest.selected.name}>
    <rect class="track" y={@middle - lane_height / 2} width="100%" height={lane_height}/>
    for run in runs(nest.song, duckling.name, @shown) {
      x = across(F64(run.first))
      if run.is_swim {
        <rect
          class="swim"
          x="{x}%"
          y={@middle - 8}
          width="{width_of(F64(run.last - run.first + 1))}%"
          height="16"
          rx="8"
        />
      } else {
        <line class="rest" x1="{x}%" x2="{across(F64(run.last + 1))}%" y1={@middle} y2={@middle}/>
      }
      if run.starts_with_jump {
        <circle class="jump" cx="{across(F64(run.first) + 0.5)}%" cy={@middle} r="3.5"/>
      }
    }
  </g>
}

// A line runs to each jump from the swimmers that dared it.
view Dares(duckling: Duckling) {
  <g class="dares" class.selected={duckling.name == nest.selected.name}>
    for dare in dares(nest.song, duckling, @shown) key (dare.bar, dare.swimmer) {
      <line
        x1="{across(F64(dare.bar) - 0.5)}%"
        y1={lane_middle(dare.swimmer)}
        x2="{across(F64(dare.bar) + 0.5)}%"
        y2={lane_middle(duckling.name)}
      />
    }
  </g>
}

view Silence() {
  if nest.fate is :stalls(_, last_sound) and last_sound < @shown.last {
    x = across(F64(max(last_sound + 1, @first)))
    <rect class="silence" x="{x}%" width="{100.0 - x}%" height={waves_height} rx="6"/>
    if x < 88.0 {
      <text class="silence-label" x="{x}%" dx="10" y="27">"silence"</text>
    }
  }
}

// A boost that no longer leads to a jump is hollow, and the suggested one is a dashed ring.
view Boosts(duckling: Duckling) {
  for bar, courage in duckling.boosts {
    if @shown.has(bar) {
      is_idle = not nest.song.scenes[bar].has_jumped(duckling.name)
      <Badge
        kind={if is_idle { :idle } else { :given }}
        boost={Boost { name: duckling.name, bar, courage }}
      />
    }
  }
  if nest.suggestion is some(boost) and boost.name == duckling.name and @shown.has(boost.bar) {
    <Badge kind={:suggested} boost={boost}/>
  }
}

type BadgeKind = given | idle | suggested

view Badge(kind: BadgeKind, boost: Boost) {
  live x = across(F64(boost.bar) + 0.5)

  <g class="badge-{kind.name}">
    <circle cx="{@x}%" cy={lane_middle(boost.name)} r="10"/>
    <text x="{@x}%" y={lane_middle(boost.name) + 4}>"+{boost.courage}"</text>
  </g>
}

view Playhead() {
  live x = across(max(1.0, player.moment / F64(steps)))

  if @shown.has(max(1, player.bar)) {
    <line class="playhead" x1="{@x}%" x2="{@x}%" y1="0" y2={@height}/>
  }
}
