// A run of bars, such as a passage, a lull, a swim or the bars in view.
import json { Json }
import ./duckling { Bar }

// Both ends are included, so it has at least one bar.
pub data Stretch { first: Bar, last: Bar } where first <= last

pub Stretch is Json

pub fn Stretch.size(self) -> Int { @last - @first + 1 }

pub fn Stretch.has(self, bar: Int) -> Bool { @first <= bar <= @last }

// The bars that are in both.
pub fn Stretch.overlap(self, other: Stretch) -> Stretch? {
  if other.last < @first or other.first > @last { return none }
  Stretch { first: max(other.first, @first), last: min(other.last, @last) }
}
