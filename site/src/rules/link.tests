import ../music/mood { Mood }
import ./brood { Tempo }
import ./duckling { Duckling }
import ./stretch { Stretch }
import ./presets { Preset }

test "a link holds the whole brood, and one that's cut short is refused" {
  brood = each(Preset.all).brood()
  fragment = write(brood)
  expect parse(fragment) == brood
  expect parse(fragment[..fragment.size - 8]) is none
}

test "any brood comes back from its link" (
  drawn: List<Duckling>,
  mood: Mood,
  tempo: Tempo,
  passage: Stretch?,
) {
  var brood = Preset.one_egg.brood()
  (brood.mood, brood.tempo, brood.passage) = (mood, tempo, passage)
  for duckling in drawn.first_items(12) { brood.put(duckling) }
  expect parse(write(brood)) == brood
}

// A link as it was written before there were passages, with this after its last field.
fn link_with(more: Str) -> Text {
  prefix + codec.base64_url(`{"ducklings":[{"name":"pip"}],"mood":"dusk","tempo":90` + more + "}")
}

test "a link from before there were passages opens with none" {
  expect parse(link_with("")) == Brood([Duckling { name: :pip }], :dusk, 90)
}

test "a link with an impossible passage is refused" {
  expect parse(link_with(`,"passage":{"first":1,"last":480}`))?.passage
    == Stretch { first: 1, last: 480 }
  impossible = each(
    `{"first":30,"last":20}`,
    `{"first":1,"last":481}`,
    `{"first":0,"last":4}`,
    `{"first":2.5,"last":4}`,
    `{"first":3}`,
  )

  expect parse(link_with(`,"passage":` + impossible)) is none
}

expect parse("brood=") is none
expect parse("something-else") is none
