// The sentences that the page says about a brood.
import ../rules/duckling { Boost, Duckling, Name, last_bar }
import ../rules/outlook { Outlook }
import ../rules/song { Lull }

// Such as "Pip, Otis and Fen".
pub fn listed(names: [Name]) -> Text {
  labels = names.map(name => name.label)
  if labels.size < 2 { return labels.join("") }
  "{labels[..labels.size - 1].join(", ")} and {labels[labels.size - 1]}"
}

pub fn bars(count: Int) -> Text { count.with_noun("bar", "bars") }

pub fn verdict(fate: Outlook, stuck: [Name], lull: Lull?) -> Text {
  empty = lull else return ending(fate, stuck, is_unbroken: true)
  "The pond is empty from bar {empty.first} to bar {empty.last}. "
    + ending(fate, stuck, is_unbroken: false)
}

fn ending(fate: Outlook, stuck: [Name], is_unbroken: Bool) -> Text {
  left_out = "{listed(stuck)} {if stuck.size == 1 { "is" } else { "are" }} left waiting"
  match fate {
    :stalls(0, _) => "Nobody dares to go first."
    :stalls(_, last_sound) => "The music stalls after bar {last_sound}."
    _ if not stuck.is_empty() => "The music goes on, but {left_out}."
    :repeats(from, period) => {
      pattern = "From bar {from}, the same jumps come round every {bars(period)}."
      if is_unbroken { "The music never stalls. {pattern}" } else { pattern }
    }
    :wanders if is_unbroken => "The music goes on for all {last_bar} bars, with no short pattern."
    :wanders => "The music is still going when the day ends."
  }
}

pub fn advice(boost: Boost) -> Text {
  "The smallest boost is {boost.courage} for {boost.name.label}, in bar {boost.bar}."
}

// What a boost would do to the song's ending, given the outlooks without it and with it.
pub fn prospect(before: Outlook, after: Outlook) -> Text? {
  // It never promises music that the boost doesn't add, or hides that the boost takes some away.
  claim (result is some(said) and said.starts_with("It keeps the music going"))
    == (last_music(after) > last_music(before))
  claim if last_music(after) < last_music(before) {
    result is some(said) and said.ends_with("stall after bar {last_music(after)}.")
  }

  match (before, after) {
    (:stalls(_, was), :stalls(_, last_sound)) => if last_sound > was {
      "It keeps the music going to bar {last_sound}."
    } else {
      "With it, the music would still stall after bar {last_sound}."
    }
    (:stalls(..), _) => "It keeps the music going all day."
    (_, :stalls(_, last_sound)) => "With it, the music would stall after bar {last_sound}."
    else => none
  }
}

spec fn last_music(fate: Outlook) -> Int {
  if fate is :stalls(_, last_sound) { last_sound } else { last_bar + 1 }
}

pub fn rule(duckling: Duckling) -> Text {
  "Jumps {trigger(duckling)}. Swims {bars(duckling.swim_bars)}, then rests {duckling.rest_bars}."
}

fn trigger(duckling: Duckling) -> Text {
  (needs, watched) = (duckling.needs, listed(duckling.watches))
  verb = if needs == 1 { "is" } else { "are" }
  if needs == 0 { return "without waiting for anyone" }
  if needs == duckling.watches.size { return "once {watched} {verb} in the pond" }
  "once {needs} of {watched} {verb} in the pond"
}
