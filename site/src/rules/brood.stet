// The whole document: the ducklings, what they sing in, and any passage that's picked.
import json { Json }
import ../music/mood { Mood }
import ./duckling { Boost, Duckling, Name, boosted, find, have_own_names }
import ./stretch { Stretch }

pub const slowest = 70
pub const fastest = 160

pub type Tempo = Int where slowest <= it <= fastest

pub type Brood {
  pub readonly ducklings: List<Duckling>,
  pub mood: Mood,
  pub tempo: Tempo,
  pub passage: Stretch? = none,
}
  // allow(slow-guard): there are eight names, so a longer list is soon found to repeat one.
  claim not @ducklings.is_empty() and have_own_names(@ducklings)
  // allow(slow-guard): the claim above leaves at most eight ducklings.
  claim every duckling in @ducklings { can_be_dared(duckling, @ducklings) }

pub Brood is Json

// A duckling watches others who are really there, each once, and needs no more than it watches.
fn can_be_dared(duckling: Duckling, ducklings: [Duckling]) -> Bool {
  duckling.needs <= duckling.watches.size
    and duckling.watches.all(name => name != duckling.name and has_name(ducklings, name))
    and Name.all.all(name => duckling.watches.count(other => other == name) <= 1)
}

fn has_name(ducklings: [Duckling], name: Name) -> Bool {
  ducklings.any(duckling => duckling.name == name)
}

// Each rule is trimmed to suit the ducklings that are there.
pub fn Brood.new(
  ducklings: [Duckling],
  mood: Mood,
  tempo: Tempo,
  passage: Stretch? = none,
) -> Brood {
  proved require not ducklings.is_empty() and have_own_names(ducklings)
  claim result.mood == mood and result.tempo == tempo and result.passage == passage
  claim result.ducklings.size == ducklings.size
  claim every at, duckling in ducklings {
    is_trimmed_from(result.ducklings[at], duckling, ducklings)
  }

  Brood { ducklings: ducklings.map(duckling => trimmed(duckling, ducklings)), mood, tempo, passage }
}

// It loses only itself and strangers from those it watches, and needs as many as it still can.
spec fn is_trimmed_from(after: Duckling, before: Duckling, ducklings: [Duckling]) -> Bool {
  identical(after, Duckling { ..before, watches: after.watches, needs: after.needs })
    and after.needs == min(before.needs, after.watches.size)
    and every name: Name {
      after.watches.has(name)
        == (before.watches.has(name) and name != before.name and has_name(ducklings, name))
    }
}

fn trimmed(duckling: Duckling, ducklings: [Duckling]) -> Duckling {
  claim can_be_dared(result, ducklings)
  claim is_trimmed_from(result, duckling, ducklings)
  claim if can_be_dared(duckling, ducklings) { result.needs == duckling.needs }

  watches = Name.all.filter(name => {
    name != duckling.name and duckling.watches.has(name) and has_name(ducklings, name)
  })

  prove if can_be_dared(duckling, ducklings) { duckling.watches.size <= watches.size } by {
    no_longer_than(duckling.watches, watches)
  }

  Duckling { ..duckling, watches, needs: min(duckling.needs, watches.size) }
}

proof fn no_longer_than(names: [Name], others: [Name]) {
  require every name in names {
    others.has(name) and names.count(other => other == name) <= 1
  }

  claim names.size <= others.size

  pigeonhole(names, name => name, others)
}

pub fn Brood.names(self) -> List<Name> { @ducklings.map(duckling => duckling.name) }

pub fn Brood.get(self, name: Name) -> read Duckling? { find(@ducklings, name) }

pub fn Brood.free_name(self) -> Name? {
  Name.all.first_where(name => not has_name(@ducklings, name))
}

// Replaces the duckling of the same name, or else adds this one.
pub fn Brood.put(edit self, duckling: Duckling) {
  claim @mood == old @mood and @tempo == old @tempo and @passage == old @passage
  claim @ducklings.size
    == old @ducklings.size + if has_name(old @ducklings, duckling.name) { 0 } else { 1 }
  claim any placed in @ducklings { is_trimmed_from(placed, duckling, @ducklings) }

  // Everyone keeps their lane, and the others keep their rules and parts.
  claim every at, was in old @ducklings {
    @ducklings[at].name == was.name and (was.name == duckling.name or is_alike(@ducklings[at], was))
  }

  var ducklings = @ducklings
  if ducklings.find_where(other => other.name == duckling.name) is some(at) {
    ducklings[at] = duckling
  } else {
    ducklings.push(duckling)
  }

  prove every was in @ducklings { can_be_dared(was, ducklings) }
  self = Brood(ducklings, @mood, @tempo, @passage)
}

// They differ at most in the order in which they list those they watch.
spec fn is_alike(one: Duckling, other: Duckling) -> Bool {
  identical(one, Duckling { ..other, watches: one.watches })
    and every name: Name { one.watches.has(name) == other.watches.has(name) }
}

// The last duckling stays.
pub fn Brood.remove(edit self, name: Name) {
  // The others stay in their lanes, and only stop counting on the one that has gone.
  spec staying = without(old @ducklings, name)
  claim @mood == old @mood and @tempo == old @tempo and @passage == old @passage
  claim if staying.is_empty() {
    identical(self, old self)
  } else {
    @ducklings.size == staying.size
      and every at, duckling in staying { is_trimmed_from(@ducklings[at], duckling, staying) }
  }

  others = @ducklings.filter(duckling => duckling.name != name)
  if not others.is_empty() { self = Brood(others, @mood, @tempo, @passage) }
}

// Lists a duckling just before another, or else last.
pub fn Brood.move(edit self, name: Name, before: Name?) {
  // Only the order changes, and the others keep theirs.
  claim is_permutation(@ducklings, old @ducklings)
  claim identical(self, Brood { ..old self, ducklings: @ducklings })
  claim identical(without(@ducklings, name), without(old @ducklings, name))

  // It lands where it was dropped.
  claim every at, duckling in @ducklings {
    if duckling.name == name {
      if before is some(next) and next != name and has_name(old @ducklings, next) {
        at + 1 < @ducklings.size and @ducklings[at + 1].name == next
      } else {
        at == @ducklings.size - 1
      }
    }
  }

  from = @ducklings.find_where(duckling => duckling.name == name) else return
  var ducklings = copy @ducklings
  moved = ducklings.remove(from)
  to = ducklings.find_where(other => other.name == before) else ducklings.size
  spec others = ducklings
  ducklings.insert(to, moved)
  proof leaves_the_others(@ducklings, from, others)
  proof leaves_the_others(ducklings, to, others)
  @ducklings = ducklings
}

spec fn without(ducklings: [Duckling], name: Name) -> [Duckling] {
  ducklings.filter(duckling => duckling.name != name)
}

proof fn leaves_the_others(all: [Duckling], at: Size, others: [Duckling]) {
  require at < all.size and identical(others, all[..at] + all[at + 1..])
  claim identical(without(all, all[at].name), without(others, all[at].name))
}

pub fn Brood.boost(edit self, boost: Boost) {
  claim @ducklings == boosted(old @ducklings, boost)

  // The lanes, the tempo, the time of day and the passage stay as they were.
  claim identical(self, Brood { ..old self, ducklings: @ducklings })
  claim @ducklings.size == old @ducklings.size
  claim every at, was in old @ducklings { identical(@ducklings[at], was.after(boost)) }

  @ducklings = boosted(@ducklings, boost)
}
