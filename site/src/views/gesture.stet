// What a click on the timeline does, and the hint that says so beforehand.
import ../rules/duckling { Bar, Boost, Duckling }
import ../rules/song { Song, just_enough }

pub type Gesture = go_to(Bar) | give(Boost) | take_back(Boost)

// `lane` is none above the lanes.
pub fn at(song: Song, lane: Duckling?, bar: Bar) -> Gesture {
  duckling = lane else return :go_to(bar)
  if duckling.boosts.get(bar) is some(courage) {
    return :take_back(Boost { name: duckling.name, bar, courage })
  }

  :give(just_enough(song, duckling, bar) else return :go_to(bar))
}

pub fn Gesture.hint(self) -> Text {
  match self {
    :go_to(bar) => "Go to bar {bar}"
    :give(boost) => "Boost {boost.name.label} by {boost.courage} in bar {boost.bar}"
    :take_back(boost) => "Take back {boost.name.label}'s boost in bar {boost.bar}"
  }
}
