import ./presets { Preset }

test "a link holds the whole brood, and one that's cut short is refused" {
  brood = each(Preset.all).brood()
  fragment = write(brood)
  expect parse(fragment) == brood
  expect parse(fragment[..fragment.size - 8]) is none
}

expect parse("brood=") is none
expect parse("something-else") is none
