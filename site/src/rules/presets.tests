import ../helpers/songs { lane, names_left_waiting, outlook_of }
import ./song { forecast }
import ./suggestion

fn take_suggestion(edit brood: Brood) -> Boost {
  boost = suggestion.suggest(brood.ducklings, forecast(brood.ducklings)) else panic("no suggestion")
  brood.boost(boost)
  boost
}

test "First light has two waves and stalls, and one boost brings it back" {
  var brood = Preset.first_light.brood()
  expect lane(brood.ducklings, :pip, 26) == "Jsssssssrrrrrr.Jsssssssrrr"
  expect outlook_of(brood.ducklings) == :stalls(last_jump: 18, last_sound: 25, next_jump: none)
  expect take_suggestion(edit brood) == Boost { name: :wren, bar: 23, courage: 1 }
  expect outlook_of(brood.ducklings) == :stalls(last_jump: 137, last_sound: 142, next_jump: none)
}

test "Round the pond never stops" {
  expect outlook_of(Preset.round.brood().ducklings) is :repeats(_, 6)
  expect names_left_waiting(Preset.round.brood().ducklings).is_empty()
}

test "half of The big dare is left waiting, and one boost brings two of them in for good" {
  var brood = Preset.big_dare.brood()
  expect names_left_waiting(brood.ducklings) == [:fen, :biscuit, :wren, :moss]
  expect take_suggestion(edit brood).courage == 1
  expect names_left_waiting(brood.ducklings) == [:wren, :moss]
}

test "everyone keeps joining Night tide" {
  expect names_left_waiting(Preset.night_tide.brood().ducklings).is_empty()
}
