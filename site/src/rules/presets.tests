import ../helpers/songs { lane, outlook_of }
import ./suggestion
import ./song { forecast }

fn stuck_in(brood: Brood) -> List<Name> {
  outlook_of(brood.ducklings)
    .stuck(brood.ducklings, forecast(brood.ducklings))
    .map(duckling => duckling.name)
}

fn take_suggestion(edit brood: Brood) -> Boost {
  boost = suggestion.suggest(brood.ducklings, forecast(brood.ducklings)) else panic("no suggestion")
  brood.boost(boost)
  boost
}

test "First light has two waves and stalls, and one boost brings it back" {
  var brood = Preset.first_light.brood()
  expect lane(brood.ducklings, :pip, 26) == "Jsssssssrrrrrr.Jsssssssrrr"
  expect outlook_of(brood.ducklings) == :stalls(last_jump: 18, last_sound: 25, next_jump: none)
  expect take_suggestion(edit brood) == Boost { name: :wren, bar: 23, courage: 1 }
  expect outlook_of(brood.ducklings) == :stalls(last_jump: 137, last_sound: 142, next_jump: none)
}

test "Round the pond never stops" {
  expect outlook_of(Preset.round.brood().ducklings) is :repeats(_, 6)
  expect stuck_in(Preset.round.brood()).is_empty()
}

test "half of The big dare hangs back, and one boost brings two of them in for good" {
  var brood = Preset.big_dare.brood()
  expect stuck_in(brood) == [:fen, :biscuit, :wren, :moss]
  expect take_suggestion(edit brood).courage == 1
  expect stuck_in(brood) == [:wren, :moss]
}

test "everyone keeps joining Night tide" { expect stuck_in(Preset.night_tide.brood()).is_empty() }
