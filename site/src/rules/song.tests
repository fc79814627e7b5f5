import random
import ../helpers/songs { lane, long_silence, pond, timid_brood }
import ./duckling { Name }

test "a duckling that needs nobody jumps as soon as it has rested" {
  pip = Duckling { name: :pip, swim_bars: 3, rest_bars: 2 }
  expect lane([pip], :pip, 11) == "JssrrJssrrJ"
}

test "courage takes one bar to pass along each link of a chain" {
  brood = [
    Duckling { name: :pip, swim_bars: 1, rest_bars: 8 },
    Duckling { name: :otis, watches: [:pip], needs: 1, swim_bars: 2, rest_bars: 1 },
    Duckling { name: :fen, watches: [:otis], needs: 1, swim_bars: 1, rest_bars: 1 },
  ]
  expect lane(brood, :pip, 7) == "Jrrrrrr"
  expect lane(brood, :otis, 7) == ".Jsr..."
  expect lane(brood, :fen, 7) == "..Jr..."
}

test "only the watched count, and only while they're in the pond together" {
  brood = [
    Duckling { name: :pip, swim_bars: 2, rest_bars: 3 },
    Duckling { name: :otis, watches: [:pip], needs: 1, swim_bars: 3, rest_bars: 8 },
    Duckling { name: :moss, swim_bars: 8, rest_bars: 1 },
    Duckling { name: :fen, watches: [:pip, :otis], needs: 2, swim_bars: 1, rest_bars: 1 },
  ]
  expect lane(brood, :fen, 9) == "..Jr....."
}

test "a boost counts in its own bar alone, and can't cut a rest short" {
  var pip = Duckling { name: :pip, watches: [:otis, :fen], needs: 2, swim_bars: 1, rest_bars: 2 }
  pip.boosts[1] = 1
  pip.boosts[2] = 1
  pip.boosts[3] = 2
  pip.boosts[5] = 2
  expect lane([pip], :pip, 8) == "..Jrr..."
}

// This model keeps the bar of each duckling's last jump, where the song keeps places.
fn model_swimmers(ducklings: [Duckling], bars: Int) -> List<Set<Name>> {
  var jumped = Map<Name, Int>(), ponds: List<Set<Name>> = [Set()]
  for bar in 1..=bars {
    var pond = Set<Name>()
    for duckling in ducklings {
      var since = bar - (jumped.get(duckling.name) else -100)
      courage = duckling.watches.count(name => ponds[bar - 1].has(name)) + duckling.boost_in(bar)
      if since >= duckling.swim_bars + duckling.rest_bars and courage >= duckling.needs {
        jumped[duckling.name] = bar
        since = 0
      }

      if since < duckling.swim_bars { pond.add(duckling.name) }
    }

    ponds.push(pond)
  }

  ponds
}

test "the song agrees with a plain model, in either order" (drawn: List<Duckling>) {
  ducklings = Map.of(drawn, duckling => (duckling.name, duckling)).values()
  song = forecast(ducklings)
  for bar, pond in model_swimmers(ducklings, 60) {
    expect Set.of(song.scenes[bar].swimmers()) == pond
  }

  expect forecast(ducklings.reversed()) == song
}

// Pip swims in bar 1, and again in this bar.
fn lull_before(bar: Bar) -> Stretch? {
  var pip = Duckling { name: :pip, watches: [:otis], needs: 1, swim_bars: 1 }
  (pip.boosts[1], pip.boosts[bar]) = (1, 1)
  forecast([pip]).first_lull()
}

expect lull_before(10) is none
expect lull_before(11) == Stretch { first: 2, last: 10 }
expect lull_before(480) == Stretch { first: 2, last: 479 }

test "the lulls are the long silences that a swimmer ends" (seed: Int) {
  var rng = random.new(seed)
  ducklings = timid_brood(edit rng)
  gaps = pond(ducklings).split('x').list()
  var expected = List<Stretch>(), first = 1
  for gap in gaps[..gaps.size - 1] {
    if gap.contains(long_silence) { expected.push(Stretch { first, last: first + gap.size - 1 }) }
    first += gap.size + 1
  }

  expect forecast(ducklings).lulls() == expected
}
