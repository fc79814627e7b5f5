// Which bars the timeline has in view, and where it draws them.
import ../rules/duckling { Bar, Name, last_bar }
import ../rules/stretch { Stretch }
import ../state/looping
import ../state/nest
import ../state/player
import ./scale

// These heights are in pixels. timeline.css has to agree, for the names beside the lanes.
pub const waves_height = 44
pub const lanes_top = 66
pub const lane_height = 24

var bars_shown = 40
var wanted_first = 1

live first = Bar(@wanted_first.clamp(1, last_bar - @bars_shown + 1))
pub live shown = Stretch { first: @first, last: @first + @bars_shown - 1 }
pub live height = lanes_top + lane_height * nest.brood.ducklings.size

task fit_the_window {
  loop {
    was_following = @shown.has(player.bar)
    @bars_shown = if Window.size().0 < 700 { 16 } else { 40 }
    if was_following { bring_into_view(player.bar) }
    await Window.wait_for(["resize"])
  }
}

// The timeline turns its page ahead of the playhead, unless the person has paged away from it.
task follow_the_playhead {
  var last = player.bar, seeks = player.seeks
  loop {
    await until player.bar != last or player.seeks != seeks
    is_lost = if player.seeks == seeks {
      @shown.has(last) and (not @shown.has(player.bar) or is_near_the_edge())
    } else {
      not @shown.has(player.bar)
    }

    if is_lost { turn_to(player.bar) }
    (last, seeks) = (player.bar, player.seeks)
  }
}

// A loop that ends in view never takes the playhead over the edge.
fn is_near_the_edge() -> Bool {
  if looping.passage is some(passage) and @shown.has(passage.last) { return false }
  player.bar >= @first + @bars_shown * 3 / 4
}

// The first bar is kept on a multiple of four, so that the ruler's numbers stay in their places.
fn turn_to(bar: Int) { @wanted_first = (bar - 2).floor_div(4) * 4 + 1 }

pub fn bring_into_view(bar: Int) {
  if not @shown.has(bar) { turn_to(bar) }
}

pub fn turn_back() { @wanted_first = @first - @bars_shown / 2 }

pub fn turn_on() { @wanted_first = @first + @bars_shown / 2 }

// These two give percentages of the timeline's width.
pub fn across(bar: F64) -> F64 { scale.across(@shown, bar) }

pub fn width_of(bars: F64) -> F64 { scale.width_of(@shown, bars) }

pub fn lane_middle(name: Name) -> Int {
  lanes_top + lane_height * (nest.brood.names().find(name) else 0) + lane_height / 2
}

// A place on the timeline. `lane` counts from the top, and is none above the lanes.
pub data Spot { bar: Bar, lane: Size? }

pub fn spot_under(pointer: PointerEvent) -> Spot {
  bars_in =
    (pointer.x / pointer.width * F64(@bars_shown)).floor().to_int_clamped(0, @bars_shown - 1)
  lane = (pointer.y.to_int_clamped(0, @height - 1) - lanes_top).floor_div(lane_height)
  Spot { bar: @first + bars_in, lane: Size.of(lane) }
}
