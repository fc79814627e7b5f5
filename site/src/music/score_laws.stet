// What's true of all that's heard in a song. Nothing here runs.
import ../rules/brood { Brood }
import ../rules/duckling { BarOrStart, Duckling, Name }
import ../rules/song { forecast }
import ../rules/song_laws { place_at }
import ./notes { Note }
import ./part { Step, steps }
import ./score { Position, notes_at, stopping_point }

spec fn heard(brood: Brood, bar: BarOrStart, step: Step) -> [Note] {
  notes_at(brood, forecast(brood.ducklings), bar * steps + step)
}

spec fn swims(brood: Brood, duckling: Duckling, bar: Int) -> Bool {
  place_at(brood.ducklings, duckling.name, bar) is :swimming(_)
}

// Apart from the plop of a landing, every note comes from the part of a duckling that's swimming.
pub proof fn only_swimmers_sing(brood: Brood, bar: BarOrStart, step: Step, note: Note) {
  require heard(brood, bar, step).has(note) and note != :plop
  claim any duckling in brood.ducklings {
    swims(brood, duckling, bar) and notes.of(duckling, brood.mood, bar, step).has(note)
  }
}

// Each swimmer's notes are all heard, and once each, even if another swimmer sings the same.
pub proof fn every_swimmer_sings(brood: Brood, bar: BarOrStart, step: Step) {
  spec swimmers = brood.ducklings.filter(duckling => swims(brood, duckling, bar))
  claim heard(brood, bar, step).filter(note => note != :plop)
    == swimmers.flat_map(duckling => notes.of(duckling, brood.mood, bar, step))

  spec scene = forecast(brood.ducklings).scenes[bar]
  filter_same(
    brood.ducklings,
    duckling => swims(brood, duckling, bar),
    duckling => scene.is_swimming(duckling.name),
  )
  filter_all(
    swimmers.flat_map(duckling => notes.of(duckling, brood.mood, bar, step)),
    note => note != :plop,
  )
}

// A bar in which anybody jumps begins with one plop, and there are no others.
pub proof fn plops_mark_jumps(brood: Brood, bar: BarOrStart, step: Step) {
  spec has_jump = any name: Name { place_at(brood.ducklings, name, bar) == :swimming(1) }
  claim heard(brood, bar, step).count_of(:plop) == if step == 0 and has_jump { 1 } else { 0 }

  // No part has a plop in it, so the only one is the landing's.
  spec scene = forecast(brood.ducklings).scenes[bar]
  spec sung = brood.ducklings
    .filter(duckling => scene.is_swimming(duckling.name))
    .flat_map(duckling => notes.of(duckling, brood.mood, bar, step))
  prove every note in sung { note != :plop }
}

// No note is cut off when playing stops.
pub proof fn nothing_follows_the_stopping_point(brood: Brood, position: Position) {
  spec song = forecast(brood.ducklings)

  require position > stopping_point(song.dies_out_after(brood.ducklings))

  claim notes_at(brood, song, position).is_empty()
}
