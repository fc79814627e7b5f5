import random
import ./outlook { pattern_of }
import ../helpers/songs { drifting_brood, lane, long_silence, outlook_of, pond, timid_brood }
import ./duckling { Crowd, Name, find }
import ./hatchery { wild_brood }
import ./presets { Preset }
import ./song { forecast }

fn suggestion_for(ducklings: [Duckling]) -> Boost? { suggest(ducklings, forecast(ducklings)) }

test "in an empty pond, the least timid duckling gets all that it needs" {
  brood = [
    Duckling { name: :pip, watches: [:otis, :fen, :wren], needs: 3 },
    Duckling { name: :otis, watches: [:pip, :fen, :wren], needs: 2 },
  ]
  expect suggestion_for(brood) == Boost { name: :otis, bar: 1, courage: 2 }
}

test "a boost is smaller while the last swimmer is still there to be seen" {
  var pip = Duckling { name: :pip, watches: [:otis, :fen], needs: 2, swim_bars: 3 }
  pip.boosts[1] = 2
  brood = [pip, Duckling { name: :otis, watches: [:pip, :fen], needs: 2 }]
  boost = suggestion_for(brood) else panic("a stall has a suggestion")
  expect boost.name == :otis and boost.courage == 1 and 2 <= boost.bar <= 4
}

test "of two boosts that are as small, the one that starts a chain wins" {
  brood = [
    Duckling { name: :pip, watches: [:otis], needs: 1 },
    Duckling { name: :otis, watches: [:fen], needs: 1 },
  ]
  boost = suggestion_for(brood) else panic("a stall has a suggestion")
  expect boost == Boost { name: :otis, bar: 1, courage: 1 }
  expect lane(boosted(brood, boost), :pip, 3) == ".Js"
}

test "a song in which everyone keeps jumping needs no boost" {
  expect suggestion_for([Duckling { name: :pip }]) is none
}

test "a boost is added to one that fell short" {
  var pip = Duckling { name: :pip, watches: [:otis, :fen, :wren], needs: 3 }
  pip.boosts[5] = 2
  expect suggestion_for([pip]) == Boost { name: :pip, bar: 5, courage: 1 }
  expect lane(boosted([pip], Boost { name: :pip, bar: 5, courage: 1 }), :pip, 6) == "....Js"
}

fn jumps(ducklings: [Duckling]) -> Int {
  forecast(ducklings).scenes.sum(scene => Name.all.count(name => scene.has_jumped(name)))
}

test "a stall that nothing ends gets a suggestion that adds to its jumps" (drawn: List<Duckling>) {
  ducklings = Map
    .of(drawn, duckling => (duckling.name, duckling))
    .values()
    .map(duckling => Duckling { ..duckling, needs: max(1, duckling.needs) })
  if ducklings.is_empty() { return }
  if outlook_of(ducklings) is :stalls(_, last_sound, none) and last_sound < last_bar - 8 {
    boost = suggestion_for(ducklings) else panic("a stall has a suggestion")
    expect jumps(boosted(ducklings, boost)) > jumps(ducklings)
  }
}

test "the first long silence gets a suggestion that comes in time, and makes a jump" (seed: Int) {
  set_time_limit(120s)
  var rng = random.new(seed)
  for _ in 0..10 {
    ducklings = timid_brood(edit rng)
    if not pond(ducklings).contains(long_silence) { continue }
    boost = suggestion_for(ducklings) else panic("a stall has a suggestion")
    braver = boosted(ducklings, boost)
    expect not pond(braver)[..boost.bar].contains(long_silence)
    expect lane(braver, boost.name, boost.bar).ends_with("J")
    expect not lane(ducklings, boost.name, boost.bar).ends_with("J")
  }
}

test "while the music goes on, nobody sits out half the day overlooked" (seed: Int) {
  set_time_limit(120s)
  var rng = random.new(seed)
  for ducklings in [drifting_brood(edit rng), timid_brood(edit rng)] {
    song = forecast(ducklings)
    outlook = Outlook.of(ducklings, song)
    if outlook is :stalls(..) { continue }
    left_waiting = outlook.left_waiting(ducklings, song)
    for duckling in ducklings {
      if not lane(ducklings, duckling.name, 480)[240..].has('J') {
        expect left_waiting.has(duckling)
      }
    }

    expect suggestion_for(ducklings).map(boost => find(left_waiting, boost.name) is not none)
      == if left_waiting.is_empty() { none } else { some(true) }
  }
}

fn music_of(ducklings: [Duckling]) -> Int {
  forecast(ducklings).scenes.sum(scene => scene.swimmers().size)
}

fn wren_in(bar: Bar) -> Boost { Boost { name: :wren, bar, courage: 1 } }

test "the boost that gives the most music in the whole day wins, and then the earliest" {
  first = Preset.first_light.brood().ducklings
  expect music_of(boosted(first, wren_in(23))) == 574
  expect music_of(boosted(first, wren_in(24))) == 566
  expect music_of(boosted(first, wren_in(25))) == 448
  expect suggestion_for(first) == wren_in(23)

  second = boosted(first, wren_in(23))
  expect music_of(boosted(second, wren_in(143))) == 922
  expect music_of(boosted(second, wren_in(144))) == 922
  expect suggestion_for(second) == wren_in(143)
}

test "with a bolder Moss, First light's best boost is Pip's, whichever way the lanes run" {
  ducklings = Preset.first_light.brood().ducklings.map(duckling => {
    if duckling.name == :moss { Duckling { ..duckling, needs: 1 } } else { duckling }
  })

  expect suggestion_for(ducklings) == Boost { name: :pip, bar: 101, courage: 1 }
  expect suggestion_for(ducklings.reversed()) == Boost { name: :pip, bar: 101, courage: 1 }
}

// The first and last bars in which a boost may come, and whom it may be for.
fn model_search(ducklings: [Duckling]) -> (Int, Int, List<Duckling>) {
  lanes = ducklings.map(duckling => lane(ducklings, duckling.name, 480))
  is_timid = ducklings.all(duckling => duckling.needs > 0)
  heard = pond(ducklings) + if is_timid { "........" } else { "" }
  if heard.find_bytes(long_silence) is some(last_sound) {
    last_jump = last_jump_in(lanes.map(marks => marks[..last_sound]))
    return (last_jump + 1, min(last_sound + 9, 480), ducklings)
  }

  if pattern_of(forecast(ducklings)) is :repeats(from, _) {
    return (from, 480, without_jumps_after(ducklings, from - 1))
  }

  waiting = without_jumps_after(ducklings, 240)
  (last_jump_in(waiting.map(duckling => lane(ducklings, duckling.name, 480))) + 1, 480, waiting)
}

fn without_jumps_after(ducklings: [Duckling], bar: Int) -> List<Duckling> {
  ducklings.filter(duckling => not lane(ducklings, duckling.name, 480)[bar..].has('J'))
}

fn last_jump_in(lanes: [Text]) -> Int {
  lanes.filter_map(marks => marks.find_last('J').map(at => at + 1)).max() else 0
}

// The rule for ties, played out in full for each boost.
fn model_suggestion(ducklings: [Duckling]) -> Boost? {
  song = forecast(ducklings)
  (first, last, candidates) = model_search(ducklings)
  names: List<Name> = [:pip, :otis, :mabel, :juno, :fen, :biscuit, :wren, :moss]
  for courage in 1..=7 {
    var best: Boost? = none, most = -1, tried = 0
    for bar in first..=last {
      for name in names {
        boost = Boost { name, bar: Bar(bar), courage }
        if tried == 32
            or just_enough(song, find(candidates, name) else continue, boost.bar) != boost {
          continue
        }

        tried += 1
        music = music_of(boosted(ducklings, boost))
        if music > most { (best, most) = (boost, music) }
      }
    }

    if best is not none { return best }
  }

  none
}

test "the suggestion agrees with a plain model, in any order" (seed: Int, boosts: List<Boost>) {
  var rng = random.new(seed)
  var brood = wild_brood(edit rng)

  // Most wild broods leave nobody waiting until one of them is made more timid.
  timid = brood.ducklings[rng.below(brood.ducklings.size)]
  brood.put(Duckling { ..timid, watches: copy Name.all, needs: Crowd(rng.below(8)) })
  for boost in boosts { brood.boost(boost) }

  var shuffled = copy brood.ducklings
  rng.shuffle(edit shuffled)
  expect suggestion_for(shuffled) == model_suggestion(brood.ducklings)
}

test "with lulls, and with no pattern too, the suggestion agrees with the model, in any order" (
  seed: Int,
) {
  set_time_limit(120s)
  var rng = random.new(seed)
  for ducklings in [timid_brood(edit rng), drifting_brood(edit rng)] {
    var shuffled = copy ducklings
    rng.shuffle(edit shuffled)
    expect suggestion_for(shuffled) == model_suggestion(ducklings)
  }
}

// Pip can be boosted by 1 in any bar, and swims for just that bar. Otis only follows if he's been
// given half his courage in the next. Moss keeps the music going, so that every bar is searched.
fn with_otis_half_dared(bar: Bar) -> List<Duckling> {
  var otis = Duckling { name: :otis, watches: [:pip, :fen], needs: 2 }
  otis.boosts[bar] = 1
  [otis, Duckling { name: :pip, watches: [:fen], needs: 1, swim_bars: 1 }, Duckling { name: :moss }]
}

test "the 32nd tie is tried, and the 33rd isn't" {
  expect suggestion_for(with_otis_half_dared(33)) == Boost { name: :pip, bar: 32, courage: 1 }
  expect suggestion_for(with_otis_half_dared(34)) == Boost { name: :pip, bar: 1, courage: 1 }
}

test "of those left waiting, the one that gives the most music is boosted" {
  brood = [
    Duckling { name: :pip },
    Duckling { name: :otis, watches: [:pip, :wren], needs: 2, swim_bars: 2 },
    Duckling { name: :moss, watches: [:pip, :wren], needs: 2, swim_bars: 3 },
  ]
  expect suggestion_for(brood) == Boost { name: :moss, bar: 2, courage: 1 }
}
