fn singing(voice: Voice, part: part.Part) -> Duckling { Duckling { name: :pip, voice, part } }

test "a tune is the same in every bar, and its rows climb the scale" {
  flute = singing(:flute, "1.6.............")
  expect of(flute, :morning, each(1..=4), 0) == [:tone(:flute, 65, 2)]
  expect of(flute, :morning, 1, 1).is_empty()
  expect of(flute, :morning, 1, 2) == [:tone(:flute, 77, 6)]
}

test "the bass goes round four chords" {
  bass = singing(:bass, "1...............")
  line = [1, 2, 3, 4, 5].flat_map(bar => of(bass, :morning, bar, 0))
  expect line == [41, 38, 43, 36, 41].map(pitch => Note.tone(:bass, pitch, 4))
}

test "the hum sings a chord, and the drums have no pitch" {
  chord = of(singing(:hum, "1..............."), :morning, 1, 0)
  expect chord == [53, 60, 69].map(pitch => Note.tone(:hum, pitch, 16))
  expect of(singing(:drums, "4..............."), :dusk, 2, 0) == [:hit(:snare)]
}

expect row_label(:flute, :morning, 1) == "F4"
expect row_label(:bass, :night, 2) == "G♯2"
expect row_label(:drums, :dusk, 8) == "Splash"
