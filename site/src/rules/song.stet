// A brood's whole day, bar by bar. The sound, the picture and the timeline are all read from this.
import ./duckling { Duckling, last_bar }
import ./scene { Scene, all_waiting }

// There's a scene for each bar, and one for bar 0.
pub data Song { scenes: List<Scene> } where scenes.size == last_bar + 1

// The definition of a song, which the laws are stated about.
pub spec fn scene_at(ducklings: [Duckling], bar: Int) -> Scene {
  if bar <= 0 or bar > last_bar { return all_waiting() }
  scene_at(ducklings, bar - 1).next(ducklings, bar)
}

pub spec fn Song.is_sung_by(self, ducklings: [Duckling]) -> Bool {
  every bar in 0..=last_bar { identical(@scenes[bar], scene_at(ducklings, bar)) }
}

pub fn forecast(ducklings: [Duckling]) -> Song {
  claim result.is_sung_by(ducklings)

  var scenes: List<Scene> = [all_waiting()]
  for bar in 1..=last_bar { scenes.push(scenes[bar - 1].next(ducklings, bar)) }

  Song { scenes }
}
