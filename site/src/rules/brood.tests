import ./stretch { Stretch }

fn trio() -> Brood {
  Brood(
    [
      Duckling { name: :pip },
      Duckling { name: :otis, watches: [:pip], needs: 1 },
      Duckling { name: :fen, watches: [:pip, :otis], needs: 2 },
    ],
    :morning,
    100,
  )
}

test "when a duckling leaves, the others stop counting on it" {
  var brood = trio()
  brood.remove(:otis)
  expect brood.names() == [:pip, :fen]
  expect brood.get(:fen) == Duckling { name: :fen, watches: [:pip], needs: 1 }
  expect brood.free_name() == :otis
}

test "the last duckling stays" {
  var brood = trio()
  for name in Name.all { brood.remove(name) }
  expect brood.names() == [:fen]
}

test "nobody watches itself, a stranger or the same duckling twice" {
  var brood = trio()
  brood.put(Duckling { name: :pip, watches: [:pip, :moss, :fen, :fen], needs: 4 })
  expect brood.ducklings[0] == Duckling { name: :pip, watches: [:fen], needs: 1 }
}

test "a duckling can be listed anywhere" {
  var brood = trio()
  brood.move(:fen, :pip)
  expect brood.names() == [:fen, :pip, :otis]
  brood.move(:pip, none)
  expect brood.names() == [:fen, :otis, :pip]
}

test "a move leaves every rule as it was, even one that lists Otis before Pip" {
  text = json.encode(trio()).replace(`["pip","otis"]`, `["otis","pip"]`)
  var brood = json.try_decode<Brood>(text) else panic("a link may list them in any order")
  brood.move(:otis, :pip)
  expect brood.get(:fen) == Duckling { name: :fen, watches: [:otis, :pip], needs: 2 }
}

test "a brood is read back as it was written, and one that breaks a rule isn't read" {
  var brood = trio()
  brood.boost(Boost { name: :fen, bar: 9, courage: 2 })
  text = json.encode(brood)
  expect json.try_decode<Brood>(text) == brood
  expect json.try_decode<Brood>(text.replace(`"needs":2`, `"needs":3`)) is none
  expect json.try_decode<Brood>(text.replace(`"name":"fen"`, `"name":"otis"`)) is none
  expect json.try_decode<Brood>(text.replace(`["pip","otis"]`, `["pip","pip"]`)) is none
  expect json.try_decode<Brood>(text.replace("................", "9")) is none
  expect json.try_decode<Brood>(`{"ducklings":[],"mood":"dusk","tempo":90}`) is none
}

test "a brood with a number just past its limit isn't read" {
  (good, bad) = each(
    ("[9,2]", "[0,2]"),
    ("[9,2]", "[481,2]"),
    ("[9,2]", "[9,0]"),
    ("[9,2]", "[9,8]"),
    (`"tempo":100`, `"tempo":69`),
    (`"tempo":100`, `"tempo":161`),
    (`"swim_bars":4`, `"swim_bars":0`),
    (`"rest_bars":2`, `"rest_bars":9`),
    (`"needs":1`, `"needs":-1`),
  )

  var brood = trio()
  brood.boost(Boost { name: :fen, bar: 9, courage: 2 })
  text = json.encode(brood)
  expect text.contains(good) and json.try_decode<Brood>(text.replace(good, bad)) is none
}

test "a passage keeps its bars through each kind of change" {
  var brood = trio()
  brood.passage = Stretch { first: 20, last: 30 }
  brood.put(Duckling { name: :otis, swim_bars: 1 })
  brood.put(Duckling { name: :moss })
  brood.remove(:fen)
  brood.move(:moss, :pip)
  brood.boost(Boost { name: :pip, bar: 9, courage: 2 })
  expect brood.passage == Stretch { first: 20, last: 30 }
}
