import random
import ../helpers/songs { long_silence, outlook_of, pond, timid_brood }
import ../rules/suggestion { suggest }
import ../rules/duckling { boosted }
import ../rules/song { forecast }

expect verdict(:stalls(0, 0, none), [:pip]) == "Nobody dares to go first."
expect verdict(:repeats(4, 12), [:fen]) == "The music goes on, but Fen is left waiting."

expect verdict(:wanders, [:pip, :fen, :moss])
  == "The music goes on, but Pip, Fen and Moss are left waiting."

expect verdict(:repeats(5, 6), [])
  == "The music never stalls. From bar 5, the same jumps come round every 6 bars."

expect verdict(:stalls(18, 25, 39), [:pip]) == "The music stalls after bar 25, until bar 39."

expect prospect(:stalls(3, 8, none), :wanders) == "It keeps the music going all day."

expect brought_in([:moss], [:fen], 7) == "Boosted Moss into bar 7. Fen has to rest."

test "a boost is never said to keep the music going past a long silence" (seed: Int) {
  set_time_limit(120s)
  var rng = random.new(seed)
  for _ in 0..10 {
    ducklings = timid_brood(edit rng)
    braver = boosted(ducklings, suggest(ducklings, forecast(ducklings)) else continue)
    said = prospect(outlook_of(ducklings), outlook_of(braver)) else continue
    how_far = said.strip_prefix("It keeps the music going ") else continue
    promised = if how_far == "all day." {
      480
    } else {
      how_far.replace("to bar ", "").replace(".", "").to_int() else panic("no bar in {said}")
    }

    expect not pond(braver)[..promised].contains(long_silence)
  }
}
