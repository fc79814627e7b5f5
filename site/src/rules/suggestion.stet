// The search for the smallest boost that gets somebody moving.
import ./duckling { Bar, Boost, Duckling, Name, boosted, have_own_names, in_fixed_order, last_bar }
import ./outlook
import ./song { Song, forecast, just_enough, music, swimmers_at }
import ./stretch { Stretch }

// Boosts of the same size are told apart by playing the whole day with each of the first so many.
const ties_tried = 32

// Every boost that's just enough for one of these ducklings, in these bars, earliest first.
fn chances(song: Song, stuck: [Duckling], bars: Stretch) -> List<Boost> {
  claim every boost in result { is_chance(song, stuck, bars, boost) }
  claim every bar in bars.first..=bars.last {
    every duckling in stuck {
      if just_enough(song, duckling, bar) is some(boost) { result.has(boost) }
    }
  }

  claim if is_in_order(stuck) { result.strictly_sorted(comes_before) }

  var found = List<Boost>()
  for bar in bars.first..=bars.last {
    // Each bar's boosts follow all of the earlier ones, so the list stays in order.
    invariant every boost in found { boost.bar < bar }

    in_bar = stuck.filter_map(duckling => just_enough(song, duckling, bar))
    prove every boost in in_bar { boost.bar == bar }
    prove if is_in_order(stuck) { in_bar.strictly_sorted(comes_before) }
    found.append(in_bar)
  }

  found
}

pub spec fn is_chance(song: Song, stuck: [Duckling], bars: Stretch, boost: Boost) -> Bool {
  bars.has(boost.bar) and any duckling in stuck { just_enough(song, duckling, boost.bar) == boost }
}

spec fn is_in_order(ducklings: [Duckling]) -> Bool {
  ducklings.strictly_sorted((first, second) => Int(first.name) < Int(second.name))
}

pub spec fn comes_before(boost: Boost, other: Boost) -> Bool {
  boost.bar < other.bar or (boost.bar == other.bar and Int(boost.name) < Int(other.name))
}

// The smallest boosts that may be suggested, by bar and then by name.
pub fn ties(ducklings: [Duckling], song: Song) -> List<Boost> {
  spec ending = outlook.of(ducklings, song)
  spec stuck = ending.stuck(ducklings, song)
  spec bars = ending.boost_bars(song)
  claim every boost in result { is_chance(song, stuck, bars, boost) }
  claim every bar in bars.first..=bars.last {
    every duckling in stuck {
      if just_enough(song, duckling, bar) is some(other) {
        not result.is_empty() and every boost in result {
          boost.courage < other.courage or (boost.courage == other.courage and result.has(other))
        }
      }
    }
  }

  claim if have_own_names(ducklings) { result.strictly_sorted(comes_before) }

  brood = in_fixed_order(ducklings)
  fate = outlook.of(brood, song)
  prove fate == ending
  prove is_permutation(fate.stuck(brood, song), stuck)
  prove if have_own_names(ducklings) { have_own_names(brood) and is_in_order(brood) }
  proof stuck_keep_their_order(fate, brood, song)
  smallest(chances(song, fate.stuck(brood, song), fate.boost_bars(song)))
}

proof fn stuck_keep_their_order(fate: outlook.Outlook, ducklings: [Duckling], song: Song) {
  claim if is_in_order(ducklings) { is_in_order(fate.stuck(ducklings, song)) }
}

fn smallest(boosts: [Boost]) -> List<Boost> {
  claim result.is_empty() == boosts.is_empty()
  claim every boost in result { boosts.has(boost) }
  claim every boost in result {
    every other in boosts {
      boost.courage < other.courage or (boost.courage == other.courage and result.has(other))
    }
  }

  claim if boosts.strictly_sorted(comes_before) { result.strictly_sorted(comes_before) }

  least = boosts.min_by(boost => boost.courage) else return []
  boosts.filter(boost => boost.courage == least.courage)
}

// Of the smallest boosts that are tried, the first that gives the most music.
pub fn suggest(ducklings: [Duckling], song: Song) -> Boost? {
  spec ending = outlook.of(ducklings, song)
  spec stuck = ending.stuck(ducklings, song)
  spec bars = ending.boost_bars(song)
  claim if result is some(boost) { is_chance(song, stuck, bars, boost) }
  claim every bar in bars.first..=bars.last {
    every duckling in stuck {
      if just_enough(song, duckling, bar) is some(other) {
        result is some(boost) and boost.courage <= other.courage
      }
    }
  }

  spec tried = ties(ducklings, song).first_items(ties_tried)
  claim if result is some(boost) {
    is_first_best(ducklings, tried, boost)
  } else {
    tried.is_empty()
  }

  ties(ducklings, song).first_items(ties_tried).max_by(boost => music_with(ducklings, boost))
}

// None that was tried gives more music than this one, and none before it gives as much.
pub spec fn is_first_best(ducklings: [Duckling], tried: [Boost], boost: Boost) -> Bool {
  most = music(boosted(ducklings, boost))
  any at in 0..tried.size {
    tried[at] == boost
      and (every other in tried { music(boosted(ducklings, other)) <= most })
      and (every i in 0..at { music(boosted(ducklings, tried[i])) < most })
  }
}

fn music_with(ducklings: [Duckling], boost: Boost) -> Int {
  claim result == music(boosted(ducklings, boost))

  braver = boosted(ducklings, boost)
  swimmers = forecast(braver).scenes.map(scene => Name.all.count(name => scene.is_swimming(name)))
  prove swimmers == range_list(0, last_bar + 1).map(bar => swimmers_at(braver, bar))
  swimmers.sum()
}
