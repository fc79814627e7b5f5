// The sentences that the page says about a brood.
import ../rules/duckling { Bar, Boost, Duckling, Name, have_own_names, last_bar }
import ../rules/outlook { Outlook }
import ../rules/outlook_laws
import ../rules/song { forecast }
import ../rules/stretch { Stretch }

// Such as "Pip, Otis and Fen".
pub fn listed(names: [Name]) -> Text {
  labels = names.map(name => name.label)
  if labels.size < 2 { return labels.join("") }
  "{labels[..labels.size - 1].join(", ")} and {labels[labels.size - 1]}"
}

pub fn bars(count: Int) -> Text { count.with_noun("bar", "bars") }

pub fn passage(picked: Stretch) -> Text {
  if picked.first == picked.last {
    "bar {picked.first}"
  } else {
    "bars {picked.first} to {picked.last}"
  }
}

pub fn verdict(outlook: Outlook, left_waiting: [Name]) -> Text {
  verb = if left_waiting.size == 1 { "is" } else { "are" }
  match outlook {
    :stalls(0, _, none) => "Nobody dares to go first."
    :stalls(0, _, some(next_jump)) => "Nobody dares to go first until bar {next_jump}."
    :stalls(_, last_sound, none) => "The music stalls after bar {last_sound}."
    :stalls(_, last_sound, some(next_jump)) =>
      "The music stalls after bar {last_sound}, until bar {next_jump}."
    _ if not left_waiting.is_empty() =>
      "The music goes on, but {listed(left_waiting)} {verb} left waiting."
    :repeats(from, period) =>
      "The music never stalls. From bar {from}, the same jumps come round every {bars(period)}."
    :wanders => "The music goes on for all {last_bar} bars, with no short pattern."
  }
}

pub fn smallest_boost(boost: Boost) -> Text {
  "The smallest boost is {boost.courage} for {boost.name.label}, in bar {boost.bar}."
}

// What "Everybody in" has done, and why anybody is still at home.
pub fn brought_in(boosted: [Name], resting: [Name], bar: Bar) -> Text {
  done = "Boosted {listed(boosted)} into bar {bar}."
  if resting.is_empty() { return done }
  "{done} {listed(resting)} {if resting.size == 1 { "has" } else { "have" }} to rest."
}

// What a boost would do to the song's first stall, given the outlooks without it and with it.
pub fn prospect(before: Outlook, after: Outlook) -> Text? {
  // It never promises music that the boost doesn't add, or hides that the boost takes some away.
  claim (result is some(said) and said.starts_with("It keeps the music going"))
    == (last_music(after) > last_music(before))
  claim if last_music(after) > last_music(before) {
    result
      == if after is :stalls(..) {
        "It keeps the music going to bar {last_music(after)}."
      } else {
        "It keeps the music going all day."
      }
  }

  claim if last_music(after) < last_music(before) {
    result is some(said) and said.ends_with("stall after bar {last_music(after)}.")
  }

  match (before, after) {
    (:stalls(_, was, _), :stalls(_, last_sound, _)) => if last_sound > was {
      "It keeps the music going to bar {last_sound}."
    } else {
      "With it, the music would still stall after bar {last_sound}."
    }
    (:stalls(..), _) => "It keeps the music going all day."
    (_, :stalls(_, last_sound, _)) => "With it, the music would stall after bar {last_sound}."
    else => none
  }
}

// So the music is never said to keep going past a lull, or any other long silence.
pub proof fn no_promise_spans_a_silence(braver: [Duckling], first: Bar) {
  require have_own_names(braver) and outlook_laws.is_long_silence(braver, first)
  claim last_music(Outlook.of(braver, forecast(braver))) < first

  outlook_laws.long_silence_is_a_stall(braver, forecast(braver), first)
}

spec fn last_music(outlook: Outlook) -> Int {
  if outlook is :stalls(_, last_sound, _) { last_sound } else { last_bar + 1 }
}

pub fn rule(duckling: Duckling) -> Text {
  "Jumps {trigger(duckling)}. Swims {bars(duckling.swim_bars)}, then rests {duckling.rest_bars}."
}

fn trigger(duckling: Duckling) -> Text {
  (needs, watched) = (duckling.needs, listed(duckling.watches))
  verb = if needs == 1 { "is" } else { "are" }
  if needs == 0 { return "without waiting for anyone" }
  if needs == duckling.watches.size { return "once {watched} {verb} in the pond" }
  "once {needs} of {watched} {verb} in the pond"
}
