import random
import ../helpers/songs { names_left_waiting, outlook_of }
import ./hatchery { wild_brood }
import ./song { forecast }

// Pip and Otis watch each other, and Pip is boosted into the first bar.
fn pair(rest_bars: Int) -> List<Duckling> {
  var pip = Duckling { name: :pip, watches: [:otis], needs: 1, swim_bars: 2, rest_bars }
  pip.boosts[1] = 1
  [pip, Duckling { name: :otis, watches: [:pip], needs: 1, swim_bars: 2, rest_bars: 1 }]
}

test "a pair keeps going only if one has rested while the other still swims" {
  expect outlook_of(pair(1)) == :repeats(from: 2, period: 3)
  expect names_left_waiting(pair(1)).is_empty()
  expect outlook_of(pair(2)) == :stalls(last_jump: 2, last_sound: 3, next_jump: none)
  expect names_left_waiting(pair(2)).is_empty()
  expect outlook_of(pair(2)).candidates(pair(2), forecast(pair(2))) == pair(2)
}

test "a brood in which nobody goes first stalls at once" {
  var brood = pair(1)
  brood[0].boosts = Map()
  expect outlook_of(brood) == :stalls(last_jump: 0, last_sound: 0, next_jump: none)
}

test "a fearless duckling's rest isn't a stall, though others may be left waiting" {
  brood = [
    Duckling { name: :pip, swim_bars: 2, rest_bars: 8 },
    Duckling { name: :fen, watches: [:pip, :otis], needs: 2 },
  ]
  expect outlook_of(brood) == :repeats(from: 1, period: 10)
  expect names_left_waiting(brood) == [:fen]
}

test "a pattern too long to hear three times in a day isn't called a repeat" {
  brood = [
    Duckling { name: :pip, swim_bars: 8, rest_bars: 5 },
    Duckling { name: :fen, swim_bars: 8, rest_bars: 7 },
  ]
  expect outlook_of(brood) == :wanders
}

// Pip goes round every 10 bars. Fen jumps once, and is back to waiting two bars later.
fn with_fen_boosted_in(bar: Bar) -> List<Duckling> {
  var fen = Duckling { name: :fen, watches: [:pip, :otis], needs: 2, swim_bars: 1, rest_bars: 1 }
  fen.boosts[bar] = 2
  [Duckling { name: :pip, swim_bars: 2, rest_bars: 8 }, fen]
}

test "a pattern counts if its third time ends with the day, but not if that's a bar short" {
  expect outlook_of(with_fen_boosted_in(449)) == :repeats(from: 451, period: 10)
  expect outlook_of(with_fen_boosted_in(450)) == :wanders
}

// Once the boosts are over, a scene decides all that follows it. So this model waits for one to
// come up a second time, where the code tries each period in turn.
fn model_pattern(song: Song, last_boost: Int) -> Outlook {
  for again in last_boost + 1..=480 {
    var from = last_boost + (song.scenes[last_boost..again].find(song.scenes[again]) else continue)
    period = again - from
    while from > 1 and song.scenes[from - 1] == song.scenes[from - 1 + period] { from -= 1 }
    return if (481 - from) / period >= 3 { :repeats(Bar(from), Bar(period)) } else { :wanders }
  }

  :wanders
}

test "the pattern agrees with a plain model" (seed: Int) {
  var rng = random.new(seed)
  var brood = wild_brood(edit rng)

  // A wild brood's only boost is in bar 1. With a duckling that needs nobody, it can't stall.
  for _ in 0..=rng.below(2) {
    fearless = brood.ducklings[rng.below(brood.ducklings.size)]
    brood.put(Duckling { ..fearless, needs: 0 })
  }

  expect outlook_of(brood.ducklings) == model_pattern(forecast(brood.ducklings), 1)
}

test "with no pattern, a duckling that stops jumping is left waiting, as is one that never jumps" {
  var wren = Duckling { name: :wren, watches: [:otis], needs: 1 }
  wren.boosts[1] = 1
  brood = [
    Duckling { name: :pip, swim_bars: 8, rest_bars: 5 },
    Duckling { name: :fen, swim_bars: 8, rest_bars: 7 },
    wren,
    Duckling { name: :moss, watches: [:otis], needs: 1 },
  ]
  expect outlook_of(brood) == :wanders and names_left_waiting(brood) == [:wren, :moss]
}

test "a duckling that has jumped once, and never will again, is left waiting" {
  var fen = Duckling { name: :fen, watches: [:pip, :otis], needs: 2 }
  fen.boosts[20] = 2
  expect names_left_waiting([Duckling { name: :pip }, fen]) == [:fen]
}
