// The search for the smallest boost that gets somebody moving.
import ./duckling { Bar, Boost, Duckling, Name, boosted, have_own_names, in_fixed_order, last_bar }
import ./outlook { Outlook }
import ./song { Song, forecast, just_enough, music, swimmers_at }
import ./stretch { Stretch }

// Boosts of the same size are told apart by playing the whole day with each of the first so many.
const ties_tried = 32

// Every boost that's just enough for one of these ducklings, in these bars, earliest first.
fn chances(song: Song, candidates: [Duckling], bars: Stretch) -> List<Boost> {
  claim every boost in result { is_chance(song, candidates, bars, boost) }
  claim every bar in bars.first..=bars.last {
    every duckling in candidates {
      if just_enough(song, duckling, bar) is some(boost) { result.has(boost) }
    }
  }

  claim if is_in_order(candidates) { result.strictly_sorted(comes_before) }

  var found = List<Boost>()
  for bar in bars.first..=bars.last {
    // Each bar's boosts follow all of the earlier ones, so the list stays in order.
    invariant every boost in found { boost.bar < bar }

    in_bar = candidates.filter_map(duckling => just_enough(song, duckling, bar))
    prove every boost in in_bar { boost.bar == bar }
    prove if is_in_order(candidates) { in_bar.strictly_sorted(comes_before) }
    found.append(in_bar)
  }

  found
}

pub spec fn is_chance(song: Song, candidates: [Duckling], bars: Stretch, boost: Boost) -> Bool {
  bars.has(boost.bar)
    and any duckling in candidates { just_enough(song, duckling, boost.bar) == boost }
}

spec fn is_in_order(ducklings: [Duckling]) -> Bool {
  ducklings.strictly_sorted((first, second) => Int(first.name) < Int(second.name))
}

pub spec fn comes_before(boost: Boost, other: Boost) -> Bool {
  boost.bar < other.bar or (boost.bar == other.bar and Int(boost.name) < Int(other.name))
}

// The smallest boosts that may be suggested, by bar and then by name.
pub fn ties(ducklings: [Duckling], song: Song) -> List<Boost> {
  spec as_listed = Outlook.of(ducklings, song)
  spec candidates = as_listed.candidates(ducklings, song)
  spec bars = as_listed.boost_bars(song)
  claim every boost in result { is_chance(song, candidates, bars, boost) }
  claim every bar in bars.first..=bars.last {
    every duckling in candidates {
      if just_enough(song, duckling, bar) is some(other) {
        not result.is_empty() and every boost in result {
          boost.courage < other.courage or (boost.courage == other.courage and result.has(other))
        }
      }
    }
  }

  claim if have_own_names(ducklings) { result.strictly_sorted(comes_before) }

  brood = in_fixed_order(ducklings)
  outlook = Outlook.of(brood, song)
  prove outlook == as_listed
  prove is_permutation(outlook.candidates(brood, song), candidates)
  prove if have_own_names(ducklings) { have_own_names(brood) and is_in_order(brood) }
  proof candidates_keep_their_order(outlook, brood, song)
  smallest(chances(song, outlook.candidates(brood, song), outlook.boost_bars(song)))
}

proof fn candidates_keep_their_order(outlook: Outlook, ducklings: [Duckling], song: Song) {
  claim if is_in_order(ducklings) { is_in_order(outlook.candidates(ducklings, song)) }
}

fn smallest(boosts: [Boost]) -> List<Boost> {
  claim result.is_empty() == boosts.is_empty()
  claim every boost in result { boosts.has(boost) }
  claim every boost in result {
    every other in boosts {
      boost.courage < other.courage or (boost.courage == other.courage and result.has(other))
    }
  }

  claim if boosts.strictly_sorted(comes_before) { result.strictly_sorted(comes_before) }

  least = boosts.min_by(boost => boost.courage) else return []
  boosts.filter(boost => boost.courage == least.courage)
}

// Of the smallest boosts that are tried, the first that gives the most music.
pub fn suggest(ducklings: [Duckling], song: Song) -> Boost? {
  spec outlook = Outlook.of(ducklings, song)
  spec candidates = outlook.candidates(ducklings, song)
  spec bars = outlook.boost_bars(song)
  claim if result is some(boost) { is_chance(song, candidates, bars, boost) }
  claim every bar in bars.first..=bars.last {
    every duckling in candidates {
      if just_enough(song, duckling, bar) is some(other) {
        result is some(boost) and boost.courage <= other.courage
      }
    }
  }

  spec tried = ties(ducklings, song).first_items(ties_tried)
  claim if result is some(boost) {
    is_first_best(ducklings, tried, boost)
  } else {
    tried.is_empty()
  }

  ties(ducklings, song).first_items(ties_tried).max_by(boost => music_with(ducklings, boost))
}

// None that was tried gives more music than this one, and none before it gives as much.
pub spec fn is_first_best(ducklings: [Duckling], tried: [Boost], boost: Boost) -> Bool {
  most = music(boosted(ducklings, boost))
  any at in 0..tried.size {
    tried[at] == boost
      and (every other in tried { music(boosted(ducklings, other)) <= most })
      and (every i in 0..at { music(boosted(ducklings, tried[i])) < most })
  }
}

fn music_with(ducklings: [Duckling], boost: Boost) -> Int {
  claim result == music(boosted(ducklings, boost))

  braver = boosted(ducklings, boost)
  swimmers = forecast(braver).scenes.map(scene => Name.all.count(name => scene.is_swimming(name)))
  prove swimmers == range_list(0, last_bar + 1).map(bar => swimmers_at(braver, bar))
  swimmers.sum()
}
