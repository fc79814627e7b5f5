import ../music/mood { Mood }
import ./brood { Tempo }
import ./duckling { Duckling }
import ./presets { Preset }

test "a link holds the whole brood, and one that's cut short is refused" {
  brood = each(Preset.all).brood()
  fragment = write(brood)
  expect parse(fragment) == brood
  expect parse(fragment[..fragment.size - 8]) is none
}

test "any brood comes back from its link" (drawn: List<Duckling>, mood: Mood, tempo: Tempo) {
  var brood = Preset.one_egg.brood()
  (brood.mood, brood.tempo) = (mood, tempo)
  for duckling in drawn.first_items(12) { brood.put(duckling) }
  expect parse(write(brood)) == brood
}

expect parse("brood=") is none
expect parse("something-else") is none
