// The bars that are picked to loop and to download.
import json { Json }
import ./duckling { Bar, last_bar }

// Both ends are included.
pub data Passage { first: Bar, last: Bar } where first <= last

pub Passage is Json

pub fn Passage.size(self) -> Int { @last - @first + 1 }

pub fn Passage.has(self, bar: Int) -> Bool { @first <= bar <= @last }

pub fn between(one: Bar, other: Bar) -> Passage {
  claim (result.first, result.last) == (one, other) or (result.first, result.last) == (other, one)

  Passage { first: min(one, other), last: max(one, other) }
}

// With no passage yet, it runs to the end of the day. A last bar that's passed moves to match.
pub fn with_first(passage: Passage?, first: Bar) -> Passage {
  spec last = passage?.last else last_bar
  claim result.first == first and result.last == if last < first { first } else { last }

  Passage { first, last: max(first, passage?.last else last_bar) }
}

// With no passage yet, it runs from the start of the day. A first bar that's passed moves to match.
pub fn with_last(passage: Passage?, last: Bar) -> Passage {
  spec first = passage?.first else 1
  claim result.last == last and result.first == if first > last { last } else { first }

  Passage { first: min(last, passage?.first else 1), last }
}
