// Where things go in a chart that shows these bars, in percent of its width.
import ../rules/stretch { Stretch }

// How far across a moment is. Bar 3.5 is the middle of bar 3.
pub fn across(shown: Stretch, bar: F64) -> F64 { width_of(shown, bar - F64(shown.first)) }

// How wide so many bars are.
pub fn width_of(shown: Stretch, bars: F64) -> F64 { (bars * 100.0 / F64(shown.size())).round_to(3) }
