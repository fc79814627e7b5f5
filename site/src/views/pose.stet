// Where a duckling is in the picture at any moment. It's worked out from the song alone, so the
// picture can be paused or moved to any bar.
import ../music/part { steps }
import ../music/score
import ../rules/duckling { Duckling, last_bar }
import ../rules/song { Song }
import ../rules/stretch { Stretch }

pub const perch_y = 168.0
const seat_gap = 84.0

// Both trips end on a bar line, so a duckling lands in time for its first note.
const falling_steps = 4.0
const flying_steps = 3.0

// A duckling wakes in the last bar of its rest, to see who is in the pond.
pub type Activity = waiting | resting | waking | falling | swimming | flying

// `swum` counts the steps since it landed.
pub data Pose { activity: Activity, x: F64, y: F64, tilt: F64 = 0.0, swum: F64 = 0.0 }

pub fn seat_x(seat: Int, seats: Int) -> F64 {
  510.0 + seat_gap * (F64(seat) - F64(seats - 1) / 2.0)
}

// `moment` counts steps from the start of bar 0. A duckling only sets off for where it will be in
// the bar that's heard next, which depends on what's `looped`.
pub fn of(
  song: Song,
  duckling: Duckling,
  seat: Int,
  seats: Int,
  moment: F64,
  looped: Stretch? = none,
) -> Pose {
  bar = (moment / F64(steps)).to_int_clamped(0, last_bar)
  steps_left = F64((bar + 1) * steps) - moment
  home = Pose { activity: :waiting, x: seat_x(seat, seats), y: perch_y }
  place = song.scenes[bar].place_of(duckling.name)
  next_place = score.bar_after(bar, looped).map(next => song.scenes[next].place_of(duckling.name))

  if place is :swimming(bars) {
    afloat = swimming(home, seat, F64(bars * steps) - steps_left)
    is_leaving = bars == duckling.swim_bars
      and steps_left < flying_steps
      and next_place is not some(:swimming(_))
    return if is_leaving { flying(afloat, home, 1.0 - steps_left / flying_steps) } else { afloat }
  }

  if steps_left < falling_steps and next_place == :swimming(1) {
    return falling(home, swimming(home, seat, 0.0), 1.0 - steps_left / falling_steps)
  }

  if place == :waiting { return home }
  Pose { ..home, activity: if song.scenes[bar].is_ready(duckling) { :waking } else { :resting } }
}

// Neighbors swim in different rows, so that they don't bump.
fn swimming(home: Pose, seat: Int, swum: F64) -> Pose {
  Pose {
    activity: :swimming,
    x: home.x + 24.0 + 18.0 * (swum / 11.0).sin(),
    y: (if seat % 2 == 0 { 362.0 } else { 326.0 }) + 1.5 * (swum * 0.785).sin(),
    tilt: 4.0 * (swum * 0.785).sin(),
    swum,
  }
}

// It hops up a little before it drops.
fn falling(from: Pose, to: Pose, progress: F64) -> Pose {
  drop = progress * (1.9 * progress - 0.9)
  Pose {
    activity: :falling,
    x: between(from.x, to.x, progress),
    y: between(from.y, to.y, drop),
    tilt: 50.0 * progress - 25.0,
  }
}

fn flying(from: Pose, to: Pose, progress: F64) -> Pose {
  climb = progress * (2.0 - progress)
  Pose {
    activity: :flying,
    x: between(from.x, to.x, progress),
    y: between(from.y, to.y, climb),
    tilt: -20.0 * (1.0 - progress),
  }
}

fn between(from: F64, to: F64, share: F64) -> F64 { from + (to - from) * share }
