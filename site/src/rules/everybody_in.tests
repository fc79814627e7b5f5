import random
import ../helpers/songs { drifting_brood, lane, timid_brood }
import ./duckling { Crowd, boosted, last_bar }
import ./presets { Preset }
import ./song { forecast }

fn brought_in(take brood: Brood, bar: Bar) -> Brood {
  bring_in(edit brood, forecast(brood.ducklings), bar)
  brood
}

fn sizes(brood: Brood, bar: Bar) -> List<Crowd> {
  brood.ducklings.map(duckling => duckling.boost_in(bar))
}

test "each duckling of First light gets what it lacks" {
  (bar, expected) = each(
    (1, [1, 1, 2, 3, 1, 1, 1, 4]),
    (3, [0, 0, 0, 1, 1, 1, 1, 3]),
    (5, [0, 0, 0, 0, 0, 1, 1, 3]),
    (7, [0, 0, 0, 0, 0, 0, 0, 1]),
    (8, [0, 0, 0, 0, 0, 0, 0, 0]),
    (480, [1, 1, 2, 3, 1, 1, 1, 4]),
  )

  brood = brought_in(Preset.first_light.brood(), bar)
  expect sizes(brood, bar) == expected
  expect forecast(brood.ducklings).scenes[bar].swimmers().size == 8
}

test "a rest isn't cut short or put off, but one that has just ended is no obstacle" {
  // In bar 15, Pip has just rested, Otis has a bar of rest to go, and Wren has just swum its last.
  before = Preset.first_light.brood()
  expect resting(before.ducklings, forecast(before.ducklings), 15) == [:otis, :juno, :fen, :wren]
  brood = brought_in(before, 15)
  expect sizes(brood, 15) == [1, 0, 1, 0, 0, 0, 0, 0]
  expect lane(brood.ducklings, :pip, 15) == "JsssssssrrrrrrJ"
  expect lane(brood.ducklings, :otis, 15) == ".Jssssssrrrrrrr"
  expect lane(brood.ducklings, :wren, 15) == "......Jsssssssr"
}

test "a boost that fell short is made up to 7, if that's what it takes" {
  var brood =
    Brood(Name.all.map(name => Duckling { name, watches: copy Name.all, needs: 7 }), :morning, 100)

  brood.boost(Boost { name: :otis, bar: 9, courage: 6 })
  expect sizes(brought_in(brood, 9), 9) == [7; 8]
}

// Tries each size in turn on each duckling, and keeps the first that gets it into the pond.
fn by_trial(ducklings: [Duckling], bar: Bar) -> List<Duckling> {
  var braver: List<Duckling> = ducklings
  for duckling in ducklings {
    if forecast(braver).scenes[bar].is_swimming(duckling.name) { continue }
    for courage in 1..=7 {
      tried = boosted(braver, Boost { name: duckling.name, bar, courage })
      if forecast(tried).scenes[bar].is_swimming(duckling.name) {
        braver = tried
        break
      }
    }
  }

  braver
}

test "it gives the boosts that trial and error finds, and a second press finds none" (seed: Int) {
  set_time_limit(120s)
  var rng = random.new(seed)
  ducklings = if rng.below(2) == 0 { timid_brood(edit rng) } else { drifting_brood(edit rng) }
  before = Brood(ducklings, :dusk, 90)
  bar = Bar([1, 1 + rng.below(30), 1 + rng.below(last_bar), last_bar][rng.below(4)])
  after = brought_in(before, bar)
  expect after.ducklings == by_trial(before.ducklings, bar)

  (was, song) = (forecast(before.ducklings), forecast(after.ducklings))
  expect song.scenes[..bar] == was.scenes[..bar] and boosts(after.ducklings, song, bar).is_empty()
  expect resting(before.ducklings, was, bar)
    == after.names().filter(name => not song.scenes[bar].is_swimming(name))
}
