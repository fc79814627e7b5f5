test "every voice gets a whole bar with something in it" (voice: Voice, seed: Int) {
  var rng = random.new(seed)
  expect compose(voice, edit rng) != part.silence
}

test "a bass line starts on the root, and keeps to the chord" (seed: Int) {
  var rng = random.new(seed)
  line = compose(:bass, edit rng)
  expect line[0] == '1' and line.bytes.all(mark => mark is '.' | '1' | '4' | '6')
}
