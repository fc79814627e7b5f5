import random
import ../helpers/songs { lane }
import ../rules/duckling { last_bar }
import ../rules/hatchery { wild_brood }
import ../rules/song { forecast }

test "a lane's runs spell out the song, in any stretch of the day" (seed: Int, first: Bar) {
  var rng = random.new(seed)
  var brood = wild_brood(edit rng)

  // With a duckling that needs nobody, there's something to draw all day.
  brood.put(Duckling { ..brood.ducklings[0], needs: 0 })
  song = forecast(brood.ducklings)
  stretch = Stretch { first, last: min(first + 39, last_bar) }
  for name in brood.names() {
    var drawn = ""
    for run in runs(song, name, stretch) {
      drawn.add(".".repeat(run.bars.first - first - drawn.size))
      mark = if run.is_swim { "s" } else { "r" }
      drawn.add((if run.starts_with_jump { "J" } else { mark }) + mark.repeat(run.bars.size() - 1))
    }

    expect drawn.pad_end(stretch.size(), '.')
      == lane(brood.ducklings, name, stretch.last)[first - 1..]
  }
}
