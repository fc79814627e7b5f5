// The picture of the brood at the playhead.
import ../music/part { Step, steps }
import ../rules/duckling { Duckling }
import ../state/looping
import ../state/nest
import ../state/player
import ./figure { Duck, Mother }
import ./pose { Pose, perch_y }
import ./scenery { Scenery }

// A sung note floats up for this many steps.
const note_life = 6

live seats = nest.brood.ducklings.size

live poses = List.filled_by(@seats, seat => {
  pose.of(nest.song, nest.brood.ducklings[seat], seat, @seats, player.moment, looping.passage)
})

live description = if player.scene.has_sound() {
  "In the pond: {player.scene.swimmers().map(name => name.label).join(", ")}"
} else {
  "Nobody is in the pond"
}

pub view Pond() {
  <svg
    class="pond {nest.brood.mood.name}"
    viewBox="-180 0 1320 400"
    preserveAspectRatio="xMidYMid slice"
    role="img"
    aria-label={@description}
  >
    <Scenery/>
    <g transform="translate(116 380)"><Mother/></g>
    <Call/>
    for seat, duckling in nest.brood.ducklings { <Gazes duckling={duckling} seat={seat}/> }
    for seat, duckling in nest.brood.ducklings {
      <g
        class="duckling duck-{duckling.name.name}"
        class.selected={duckling.name == nest.selected.name}
        role="presentation"
        on.click={nest.select(duckling.name)}
      >
        <Seat duckling={duckling} x={pose.seat_x(seat, @seats)}/>
        if @poses.get(seat) is some(stance) { <Performer duckling={duckling} stance={stance}/> }
      </g>
    }
  </svg>
}

// The mother calls out in the bar before a boost.
view Call() {
  live cheered = nest.brood.ducklings
    .filter(duckling => duckling.boosts.any((bar, _) => bar == player.next_bar))
    .map(duckling => duckling.name.label)

  if @cheered.first() is some(name) {
    <g class="call" transform="translate(150 236)">
      <path d="M 16 0 h 108 a 16 16 0 0 1 0 32 h -88 l -22 20 l 4 -20 h -2 a 16 16 0 0 1 0 -32 Z"/>
      <text x="70" y="21">"Go on, {if @cheered.size == 1 { name } else { "dears" }}!"</text>
    </g>
  }
}

// A duckling that's free to jump has a line to each swimmer that it watches. The selected one has
// faint lines to all the others that it watches too.
view Gazes(duckling: Duckling, seat: Int) {
  for other, name in nest.brood.names() key name {
    is_seen = player.scene.is_swimming(name) and player.scene.is_ready(duckling)
    is_drawn = duckling.watches.has(name) and (is_seen or duckling.name == nest.selected.name)
    if is_drawn and @poses.get(seat) is some(from) and @poses.get(other) is some(to) {
      <path class="gaze duck-{duckling.name.name}" class.seen={is_seen} d={thread(from, to)}/>
    }
  }
}

// A line between two ducklings. It hangs from under a seat, and reaches a swimmer's head.
fn thread(from: Pose, to: Pose) -> Text {
  (start, end) = (max(perch_y + 34.0, from.y - 50.0), max(perch_y + 34.0, to.y - 50.0))
  sag = (start + end) / 2.0 + min(70.0, 20.0 + (from.x - to.x).abs() / 8.0)
  "M {from.x} {start} Q {(from.x + to.x) / 2.0} {sag} {to.x} {end}"
}

// The name under a seat, and above it a light for each swimmer that the duckling needs to see.
view Seat(duckling: Duckling, x: F64) {
  <g transform="translate({x} 0)">
    <rect class="target" x="-40" y="70" width="80" height="132"/>
    <rect class="plate" x="-34" y="180" width="68" height="21" rx="10.5"/>
    <text class="name" y="195.5">{duckling.name.label}</text>
    if player.scene.is_ready(duckling) {
      seen = player.scene.seen_by(duckling)
      boost = if player.next_bar is some(next) { duckling.boost_in(next) } else { 0 }
      for light in 0..duckling.needs {
        <circle
          class="light"
          class.lit={light < seen}
          class.boosted={seen <= light < seen + boost}
          cx={11 * light - 11 * (duckling.needs - 1) / 2 + 4}
          cy="84"
          r="4"
        />
      }
    } else if not player.scene.is_swimming(duckling.name) {
      <text class="snore" x="26" y="104">"z z"</text>
    }
  </g>
}

view Performer(duckling: Duckling, stance: Pose) {
  live is_afloat = stance.activity == :swimming
  live is_singing =
    @is_afloat and player.is_playing and row_sung(duckling, player.position) is not none

  <g class="performer" transform="translate({stance.x} {stance.y})">
    if @is_afloat {
      <ellipse class="wake" cx="-2" cy="-9" rx="34" ry="6"/>
      if stance.swum < 8.0 { <Splash progress={stance.swum / 8.0}/> }
      <Notes duckling={duckling}/>
    }
    <g transform="rotate({stance.tilt} 0 -20)">
      <Duck activity={stance.activity} is_singing={@is_singing}/>
    </g>
  </g>
}

fn row_sung(duckling: Duckling, position: Int) -> Int? {
  if not nest.song.scenes[position / steps].is_swimming(duckling.name) { return none }
  part.row_at(duckling.part, Step(position % steps))
}

view Splash(progress: F64) {
  <g class="splash" opacity={1.0 - progress}>
    <ellipse cy="-9" rx={34.0 + 50.0 * progress} ry={6.0 + 10.0 * progress}/>
    for drop in -3..=3 {
      height = (150.0 - 25.0 * F64(drop.abs())) * progress * (1.0 - progress)
      <circle cx={F64(drop) * (9.0 + 13.0 * progress)} cy={-10.0 - 1.6 * height} r="3"/>
    }
  </g>
}

view Notes(duckling: Duckling) {
  // The bar before a loop isn't heard, so none of its notes float up.
  earliest = if looping.passage is some(passage) and passage.has(player.bar) {
    passage.first * steps
  } else {
    0
  }

  for position in max(earliest, player.position - note_life + 1)..=player.position {
    row = row_sung(duckling, position) else continue
    age = (player.moment - F64(position)) / F64(note_life)
    <path
      class="note"
      transform="translate({36.0 + 14.0 * age} {-56.0 - (20.0 + 6.0 * F64(row)) * age})"
      opacity={1.0 - age * age}
      d="M 3 0 a 4.5 3.6 0 1 1 -2 -3 v -12 q 4 1 8 6 q -3 -1 -6 -1 Z"
    />
  }
}
