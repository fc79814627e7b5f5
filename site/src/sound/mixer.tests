import ../music/voice { Drum, Voice }

test "a sound that's kept is used at another tempo only if it would be the same there" {
  tones = Voice.all.map(voice => Note.tone(voice, 60, voice.held_steps))
  for note in tones + Drum.all.map(drum => Note.hit(drum)) + [Note.plop] {
    expect (key_of(note, 0.1) == key_of(note, 0.2))
      == (synth.render(note, 0.1) == synth.render(note, 0.2))
  }
}
