// What's true of the order in which steps are heard, with Loop on or off. Nothing here runs.
import ../rules/brood { Brood }
import ../rules/duckling { BarOrStart }
import ../rules/outlook { Outlook }
import ../rules/song { forecast }
import ../rules/stretch { Stretch }
import ../rules/suggestion { suggest }
import ./part { steps }
import ./score { Position, bar_after, last_position, notes_at, step_after }

// The step that's heard so many after this one.
spec fn step_later(from: Position, looped: Stretch?, count: Int) -> Position? {
  if count <= 0 { return from }
  step_after(try step_later(from, looped, count - 1), looped)
}

// Every round has each step of the passage once, in order, and the next round follows at once.
pub proof fn every_round_is_the_passage(passage: Stretch, round: Size, step: Size) {
  spec start = passage.first * steps
  spec length = (passage.last - passage.first + 1) * steps

  require step < length

  claim step_later(start, passage, round * length + step) is some(heard) and heard == start + step

  decreases round * length + step

  if step > 0 {
    every_round_is_the_passage(passage, round, step - 1)
  } else if round > 0 {
    every_round_is_the_passage(passage, round - 1, length - 1)
  }
}

// From anywhere in the day, the bar is finished, and nothing after it is from outside the passage.
// Nor does a loop ever run out of steps.
pub proof fn nothing_is_taken_from_outside(from: Position, passage: Stretch, count: Size) {
  spec steps_left = steps - from % steps
  spec is_outside = from / steps < passage.first or from / steps > passage.last
  claim step_later(from, passage, count) is some(heard)
    and if count < steps_left {
      heard == from + count
    } else {
      passage.first <= heard / steps <= passage.last
    }

  claim if is_outside and count == steps_left {
    step_later(from, passage, count) == passage.first * steps
  }

  if count > 0 { nothing_is_taken_from_outside(from, passage, count - 1) }
}

pub proof fn without_a_loop_the_day_goes_straight_on(position: Position) {
  claim if step_after(position, none) is some(next) {
    next == position + 1
  } else {
    position == last_position
  }
}

// "Jump next bar" is for the bar whose first step follows this one's last.
pub proof fn the_next_bar_is_heard_next(bar: BarOrStart, looped: Stretch?) {
  claim if step_after(bar * steps + steps - 1, looped) is some(next) {
    next % steps == 0 and bar_after(bar, looped) is some(named) and named == next / steps
  } else {
    bar_after(bar, looped) is none
  }
}

fn with_passage(take brood: Brood, passage: Stretch?) -> Brood {
  brood.passage = passage
  brood
}

// Whatever is picked, the song, its notes, how it ends and the suggestion stay as they were.
pub proof fn a_passage_changes_nothing(brood: Brood, passage: Stretch?, position: Position) {
  spec picked = with_passage(brood, passage)
  spec song = forecast(brood.ducklings)
  claim forecast(picked.ducklings) == song
  claim notes_at(picked, song, position) == notes_at(brood, song, position)
  claim Outlook.of(picked.ducklings, song) == Outlook.of(brood.ducklings, song)
  claim suggest(picked.ducklings, song) == suggest(brood.ducklings, song)
}
