// The ways to pick a passage, which is the stretch of bars that's looped and downloaded.
import ./duckling { Bar, last_bar }
import ./stretch { Stretch }

pub fn between(one: Bar, other: Bar) -> Stretch {
  claim (result.first, result.last) == (one, other) or (result.first, result.last) == (other, one)

  Stretch { first: min(one, other), last: max(one, other) }
}

// With no passage yet, it runs to the end of the day. A last bar that's passed moves to match.
pub fn with_first(passage: Stretch?, first: Bar) -> Stretch {
  spec last = passage?.last else last_bar
  claim result.first == first and result.last == if last < first { first } else { last }

  Stretch { first, last: max(first, passage?.last else last_bar) }
}

// With no passage yet, it runs from the start of the day. A first bar that's passed moves to match.
pub fn with_last(passage: Stretch?, last: Bar) -> Stretch {
  spec first = passage?.first else 1
  claim result.last == last and result.first == if first > last { last } else { first }

  Stretch { first: min(last, passage?.first else 1), last }
}
