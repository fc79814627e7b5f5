// Tells the speaker which notes are coming, so that making their sounds doesn't hold up the beat.
import ../music/notes
import ../music/part { steps }
import ../music/score { Position }
import ../sound/speaker { Speaker }
import ./boosts
import ./looping
import ./nest
import ./player

// Sounds are made a bar before they're cued. A change brings in other notes, so it starts over.
task prepare_sounds {
  run while player.is_playing
  restart on player.seeks, nest.brood, looping.passage

  var prepared = List<Position>()
  loop {
    position_seen = player.position
    coming = score.steps_after(position_seen, looping.passage, 1 + steps)
    for step in coming.filter(step => not prepared.has(step)) {
      Speaker.prepare(score.notes_at(nest.brood, nest.song, step), nest.step_seconds)
    }

    prepared = coming
    await until player.position != position_seen
  }
}

// A boost may be given just before the bar line. Long notes can't be made in the time that's left
// then, so the first two steps of all those that could be brought in are kept ready.
task prepare_entrances {
  run while player.is_playing
  restart on player.next_bar, nest.brood

  for boost in boosts.for_everybody {
    duckling = nest.brood.get(boost.name) else panic("only the brood's ducklings are boosted")
    for step in 0..2 {
      Speaker.stand_by(notes.of(duckling, nest.brood.mood, boost.bar, step), nest.step_seconds)
    }
  }
}
