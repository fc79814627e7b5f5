// One duckling, and the rule by which it jumps.
import json { Json }
import ../music/part { Part }
import ../music/voice { Voice }

// A song is worked out for one day. Its bars are counted from 1, and bar 0 is the moment before.
pub const last_bar = 480
pub const longest_stay = 8
pub const largest_crowd = 7

pub type Bar = Int where 1 <= it <= last_bar
pub type BarOrStart = Int where 0 <= it <= last_bar
pub type Stay = Int where 1 <= it <= longest_stay
pub type Crowd = Int where 0 <= it <= largest_crowd
pub type Courage = Int where 1 <= it <= largest_crowd

pub table Name | label: Str {
  pip          | "Pip"
  otis         | "Otis"
  mabel        | "Mabel"
  juno         | "Juno"
  fen          | "Fen"
  biscuit      | "Biscuit"
  wren         | "Wren"
  moss         | "Moss"
}

pub data Duckling {
  key name: Name,
  watches: List<Name> = [],
  // How many of those it watches must be in the pond before it jumps.
  needs: Crowd = 0,
  swim_bars: Stay = 4,
  rest_bars: Stay = 2,
  // A boost stands in for that many swimmers, for a jump in that one bar.
  boosts: Map<Bar, Courage> = Map(),
  voice: Voice = :marimba,
  part: Part = part.silence,
}

pub Name is Json
pub Duckling is Json

pub fn Duckling.boost_in(self, bar: Bar) -> Crowd { @boosts.get(bar) else 0 }

pub fn find(ducklings: [Duckling], name: Name) -> read Duckling? {
  // The laws speak of a duckling by way of this, so they'd say nothing of one that it missed.
  claim if result is some(found) {
    found.name == name and ducklings.has(found)
  } else {
    every duckling in ducklings { duckling.name != name }
  }

  ducklings.first_where(duckling => duckling.name == name)
}

pub spec fn have_own_names(ducklings: [Duckling]) -> Bool {
  every i in 0..ducklings.size {
    every j in 0..ducklings.size { i == j or ducklings[i].name != ducklings[j].name }
  }
}

// Pip first and Moss last, as in the table of names, wherever their lanes are.
pub fn in_fixed_order(ducklings: [Duckling]) -> List<Duckling> {
  claim is_permutation(result, ducklings)
  claim every later in 0..result.size {
    every earlier in 0..later { Int(result[earlier].name) <= Int(result[later].name) }
  }

  ducklings.sorted_by(duckling => Int(duckling.name))
}

pub data Boost { name: Name, bar: Bar, courage: Courage }

// The same ducklings, with one more boost. It adds to any that's already in its bar.
pub fn boosted(ducklings: [Duckling], boost: Boost) -> List<Duckling> {
  ducklings.map(duckling => duckling.after(boost))
}

pub fn Duckling.after(self, boost: Boost) -> Duckling {
  // A boost changes nobody's rule or part, and adds courage for one duckling in one bar.
  claim identical(result, Duckling { ..self, boosts: result.boosts })
  claim every bar: Bar {
    if boost.name == @name and bar == boost.bar {
      result.boosts.get(bar) == min((@boosts.get(bar) else 0) + boost.courage, largest_crowd)
    } else {
      result.boosts.get(bar) == @boosts.get(bar)
    }
  }

  var boosts = @boosts
  if boost.name == @name {
    boosts[boost.bar] = min(@boost_in(boost.bar) + boost.courage, largest_crowd)
  }

  Duckling { ..self, boosts }
}

// A duckling that starts to watch its first needs that one, or watching would change nothing.
pub fn Duckling.toggle_watch(edit self, other: Name) {
  if @watches.has(other) {
    @watches.retain(name => name != other)
  } else {
    if @watches.is_empty() { @needs = 1 }
    @watches.push(other)
  }
}

pub fn Duckling.take_back_boost(edit self, bar: Bar) { @boosts.retain((other, _) => other != bar) }
