// Ready-made broods, each of which shows a different kind of song.
import ../music/part { Part }
import ../music/voice { Voice }
import ./brood { Brood }
import ./duckling { Boost, Crowd, Duckling, Name, Stay }

pub table Preset | label: Str       | blurb: Str {
  first_light    | "First light"    | "Two waves, and then a stall"
  round          | "Round the pond" | "A ring that never stops"
  big_dare       | "The big dare"   | "Half the brood hangs back"
  night_tide     | "Night tide"     | "Two leaders drift in and out of step"
  one_egg        | "One egg"        | "Start from scratch"
}

pub fn Preset.brood(self) -> Brood {
  match self {
    :first_light => first_light()
    :round => round()
    :big_dare => big_dare()
    :night_tide => night_tide()
    :one_egg => Brood([singer(:pip, :marimba, "1.3.4..6..5.4.3.")], :morning, 108)
  }
}

fn singer(name: Name, voice: Voice, part: Part) -> Duckling {
  claim result.name == name

  Duckling { name, voice, part }
}

fn dare(edit brood: Brood, name: Name, watches: List<Name>, needs: Crowd, swim: Stay, rest: Stay) {
  duckling = brood.get(name) else panic("a preset only dares its own ducklings")
  brood.put(Duckling { ..duckling, watches, needs, swim_bars: swim, rest_bars: rest })
}

fn first_light() -> Brood {
  var brood = Brood(
    [
      singer(:pip, :marimba, "1.3.4..6..5.4.3."),
      singer(:otis, :bass, "1..1..4.1..1.4.6"),
      singer(:mabel, :hum, "1..............."),
      singer(:juno, :drums, "1.7.4.7.1.1.4.76"),
      singer(:fen, :harp, "1.4.6.4.8.6.4.6."),
      singer(:biscuit, :quack, "..6...6...4.6..."),
      singer(:wren, :flute, "6.....5.8...7.5."),
      singer(:moss, :bells, "6..4..5.....3..."),
    ],
    :morning,
    112,
  )

  dare(edit brood, :pip, [:fen, :biscuit], 1, 8, 6)
  dare(edit brood, :otis, [:pip, :fen], 1, 7, 7)
  dare(edit brood, :mabel, [:pip, :otis, :moss], 2, 7, 3)
  dare(edit brood, :juno, [:pip, :otis, :mabel, :biscuit], 3, 8, 5)
  dare(edit brood, :fen, [:juno, :biscuit, :moss], 1, 6, 6)
  dare(edit brood, :biscuit, [:fen, :wren, :moss], 1, 6, 3)
  dare(edit brood, :wren, [:biscuit], 1, 8, 8)
  dare(edit brood, :moss, [:pip, :fen, :biscuit, :wren], 4, 8, 6)
  brood.boost(Boost { name: :pip, bar: 1, courage: 1 })
  brood
}

fn round() -> Brood {
  var brood = Brood(
    [
      singer(:pip, :harp, "1..4..6.1..4..7."),
      singer(:otis, :bass, "1.....1...4.1.6."),
      singer(:mabel, :drips, "..6..4....8..5.."),
      singer(:juno, :drums, "1.6.5.61.61.5.63"),
      singer(:fen, :marimba, "6.65.4..2.4.5..."),
      singer(:wren, :flute, "4.......5...7.6."),
    ],
    :dusk,
    120,
  )

  names = brood.names()
  for at, name in names {
    dare(edit brood, name, [names[(at - 1).floor_mod(names.size)]], 1, 4, 1)
  }

  brood.boost(Boost { name: :pip, bar: 1, courage: 1 })
  brood
}

fn big_dare() -> Brood {
  var brood = Brood(
    [
      singer(:pip, :drums, "1.7.4.7.1.7.4.77"),
      singer(:otis, :bass, "1.6.1.6.1.6.1.46"),
      singer(:mabel, :quack, "..6...6...6..4.6"),
      singer(:juno, :marimba, "4.4.5.4...6.5.3."),
      singer(:fen, :hum, "1..............."),
      singer(:biscuit, :harp, "1468146814681468"),
      singer(:wren, :flute, "8...7.6...5.6..."),
      singer(:moss, :bells, "6.5.4.5.6...8..."),
    ],
    :morning,
    132,
  )

  // Everyone watches everyone. With four in the pond, the next two both want to see five.
  crowds: List<Crowd> = [0, 1, 2, 3, 5, 5, 6, 7]
  for at, name in Name.all { dare(edit brood, name, copy Name.all, crowds[at], 8, 4) }
  brood
}

fn night_tide() -> Brood {
  var brood = Brood(
    [
      singer(:mabel, :hum, "1..............."),
      singer(:fen, :harp, "1.4.6...3.4.8..."),
      singer(:otis, :bass, "1.......1.....4."),
      singer(:juno, :drums, "1...6.6.2..35.6."),
      singer(:pip, :drips, "...8..6....7..4."),
      singer(:wren, :flute, "4.....5.4...3.2."),
      singer(:moss, :bells, "6.......4..3...."),
    ],
    :night,
    88,
  )

  dare(edit brood, :mabel, [], 0, 6, 2)
  dare(edit brood, :fen, [], 0, 4, 3)
  dare(edit brood, :otis, [:mabel, :fen], 2, 5, 3)
  dare(edit brood, :juno, [:fen, :otis], 2, 4, 2)
  dare(edit brood, :pip, [:juno], 1, 4, 5)
  dare(edit brood, :wren, [:mabel, :otis, :pip], 3, 4, 6)
  dare(edit brood, :moss, [:wren], 1, 5, 3)
  brood
}
