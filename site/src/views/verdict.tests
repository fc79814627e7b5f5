import test_tabs { BrowserTab, css, open_tab, role, wait }
import ../helpers/chart { bars_across, drawn_lane, move_lane_down }
import ../helpers/hearing { QuietSpeaker }
import ../helpers/page {
  now_shown, open_brood, open_linked, open_with_wren_in, saved_brood, verdict_shown,
}
import ../helpers/songs { brood_of, long_silence, pond }
import ../rules/brood { Brood }
import ../rules/duckling { Bar, Boost, Duckling, Name, boosted }
import ../rules/presets { Preset }
import ../sound/speaker { Speaker }

with test_tabs, Speaker = QuietSpeaker {}

test "a stall is forecast, and its suggested boost causes the jump that it promised" {
  tab = open_tab("/")
  expect verdict_shown(tab)
    == "The music stalls after bar 25. The smallest boost is 1 for Wren, in bar 23. It keeps the music going to bar 142."
  expect bars_across(tab, ".silence", "x") == [25.0]
  expect bars_across(tab, ".badge-suggested circle", "cx") == [22.5]
  expect drawn_lane(tab, "wren")[..26] == "......Jsssssssrrrrrrrr...."

  tab.click("Boost Wren by 1")
  expect drawn_lane(tab, "wren")[..26] == "......JsssssssrrrrrrrrJsss"
  expect tab.texts(css(".badge-given")) == ["+1", "+1"]
  expect verdict_shown(tab)
    == "The music stalls after bar 142. The smallest boost is 1 for Wren, in bar 143. It keeps the music going to bar 228."
  expect now_shown(tab) == "Ready 0 in the pond" and tab.is_visible("Play")
}

test "a boost that's taken after the music has stopped goes back and plays its jump" {
  tab = open_tab("/")
  tab.set_frame_rate(2)
  tab.click("Play")
  wait(60s)
  expect tab.count(css(".verdict.urgent")) == 1
  tab.click("Boost Wren by 1")
  expect now_shown(tab) == "Bar 22 5 in the pond" and tab.is_visible("Go on, Wren!")
  wait(3s)
  expect tab.attribute(css(".pond"), "aria-label") == "In the pond: Pip, Otis, Mabel, Juno, Wren"
}

test "the timeline turns to a boost that's out of view" {
  tab = open_tab("/")
  tab.click("Boost Wren by 1")
  tab.click(css("button.boost"))
  expect (tab.texts(css(".bar-number"))[0].to_int() else 0) > 100
  expect tab.count(css(".badge-given")) == 1
}

test "moving a lane doesn't change the suggestion after a stall" {
  set_time_limit(120s)
  tab = open_tab("/")
  tab.click(role(:tab, "Moss"))
  tab.click("Needs 1 swimmer")
  verdict = "The music stalls after bar 96. The smallest boost is 1 for Pip, in bar 101. It keeps the music going to bar 196."
  expect verdict_shown(tab) == verdict
  move_lane_down(tab, "Fen")
  expect verdict_shown(tab) == verdict
}

test "moving a lane doesn't change who is asked to go first" {
  set_time_limit(120s)
  tab = open_tab("/")
  open_brood(tab, "Round the pond")
  tab.click("Take back the boost in bar 1")
  verdict = "Nobody dares to go first. The smallest boost is 1 for Pip, in bar 1. It keeps the music going all day."
  expect verdict_shown(tab) == verdict
  move_lane_down(tab, "Pip")
  expect verdict_shown(tab) == verdict
}

test "moving a lane doesn't change the suggestion for those left waiting" {
  set_time_limit(120s)
  tab = open_tab("/")
  open_brood(tab, "The big dare")
  move_lane_down(tab, "Fen")
  expect verdict_shown(tab)
    == "The music goes on, but Biscuit, Fen, Wren and Moss are left waiting. The smallest boost is 1 for Fen, in bar 9."
}

test "of two that would do as well, Pip is asked before Otis, though listed after" {
  brood = Brood(
    [
      Duckling { name: :otis, watches: [:pip], needs: 1, swim_bars: 4, rest_bars: 2 },
      Duckling { name: :pip, watches: [:otis], needs: 1, swim_bars: 4, rest_bars: 2 },
    ],
    :morning,
    112,
  )

  tab = open_linked(brood)
  expect tab.texts(css(".lane-name")) == ["Otis", "Pip"]
  expect verdict_shown(tab)
    == "Nobody dares to go first. The smallest boost is 1 for Pip, in bar 1. It keeps the music going to bar 5."
}

fn open_with(ducklings: List<Duckling>, boosts: List<Boost>) -> BrowserTab {
  open_linked(brood_of(ducklings, boosts))
}

// The music goes on all day without Pip, and stalls after bar 89 if he's boosted in bar 51.
fn open_fragile_round(more_boosts: List<Boost>) -> BrowserTab {
  open_with(
    [
      Duckling { name: :pip, watches: [:otis, :fen], needs: 2, swim_bars: 8, rest_bars: 1 },
      Duckling { name: :otis, watches: [:pip, :juno], needs: 1, swim_bars: 1, rest_bars: 6 },
      Duckling {
        name: :mabel,
        watches: [:pip, :otis, :juno],
        needs: 2,
        swim_bars: 2,
        rest_bars: 3,
      },
      Duckling { name: :juno, watches: [:pip, :mabel, :fen], needs: 1, swim_bars: 3, rest_bars: 1 },
      Duckling { name: :fen, watches: [:mabel, :juno], needs: 2, swim_bars: 5, rest_bars: 1 },
    ],
    [Boost { name: :pip, bar: 1, courage: 2 }, Boost { name: :otis, bar: 1, courage: 1 }]
      + more_boosts,
  )
}

test "a boost that would end an endless song comes with a warning" {
  tab = open_fragile_round([])
  before = verdict_shown(tab)
  tab.click("Boost Pip by 1")
  expect verdict_shown(tab).starts_with("The music stalls after bar 89.")
  expect before
    == "The music goes on, but Pip is left waiting. The smallest boost is 1 for Pip, in bar 51. With it, the music would stall after bar 89."
}

test "a boost that would bring on a lull comes with the same warning" {
  tab = open_fragile_round([Boost { name: :juno, bar: 479, courage: 1 }])
  expect verdict_shown(tab)
    == "The music goes on, but Pip is left waiting. The smallest boost is 1 for Pip, in bar 51. With it, the music would stall after bar 89."
  tab.click("Boost Pip by 1")
  expect verdict_shown(tab).starts_with("The music stalls after bar 89, until bar 479.")
}

test "a boost that leaves the stall where it is isn't said to keep the music going" {
  tab = open_with(
    [
      Duckling { name: :pip, watches: [:otis, :mabel], needs: 2, swim_bars: 8 },
      Duckling { name: :otis, watches: [:pip, :mabel], needs: 2, swim_bars: 1 },
      Duckling { name: :mabel, watches: [:pip, :otis], needs: 2, swim_bars: 1 },
    ],
    [Boost { name: :pip, bar: 1, courage: 2 }],
  )

  expect verdict_shown(tab)
    == "The music stalls after bar 8. The smallest boost is 1 for Otis, in bar 2. With it, the music would still stall after bar 8."
}

test "a change of rule that leaves a lull gets a suggestion for that lull" {
  set_time_limit(120s)
  tab = open_tab("/")
  tab.click("Boost Wren by 1")
  tab.click("Boost Wren by 1")
  expect verdict_shown(tab)
    == "The music stalls after bar 228. The smallest boost is 1 for Wren, in bar 229. It keeps the music going to bar 314."
  tab.click(role(:tab, "Pip"))
  tab.click("Swims 7 bars")
  expect verdict_shown(tab)
    == "The music stalls after bar 121, until bar 143. The smallest boost is 1 for Biscuit, in bar 121. It keeps the music going to bar 225."
  expect tab.count(css(".verdict.stalled")) == 1

  // That turns the timeline from bar 141 back to bar 121.
  tab.click("Earlier bars")
  expect bars_across(tab, ".badge-suggested circle", "cx") == [0.5]

  tab.click("Boost Biscuit by 1")
  expect verdict_shown(tab)
    == "The music stalls after bar 225. The smallest boost is 1 for Wren, in bar 226. It keeps the music going to bar 327."
  expect saved_brood(tab).get(:wren)?.boosts.keys() == [23, 143]
}

test "a stall isn't hidden by a boost that comes much later, whichever way the lanes run" {
  set_time_limit(120s)
  tab = open_tab("/")
  tab.click("Boost Wren by 1")
  tab.click("Boost Wren by 1")
  tab.click("Take back the boost in bar 23")
  verdict = "The music stalls after bar 25, until bar 143. The smallest boost is 1 for Wren, in bar 23. It keeps the music going to bar 228."
  expect verdict_shown(tab) == verdict

  reversed = Brood(saved_brood(tab).ducklings.reversed(), :morning, 112)
  other = open_linked(reversed, browser: "other")
  expect other.texts(css(".lane-name"))[0] == "Moss" and verdict_shown(other) == verdict
}

test "a song that's silent for most of the day isn't said to go on for all of it" {
  expect verdict_shown(open_with_wren_in(478))
    == "The music stalls after bar 25, until bar 478. The smallest boost is 1 for Wren, in bar 23. It keeps the music going to bar 142."
}

test "8 empty bars aren't a stall" {
  expect verdict_shown(open_with_wren_in(34))
    == "The music stalls after bar 104. The smallest boost is 1 for Wren, in bar 102. It keeps the music going to bar 221."
}

test "9 empty bars are a stall" {
  tab = open_with_wren_in(35)
  expect verdict_shown(tab)
    == "The music stalls after bar 25, until bar 35. The smallest boost is 1 for Wren, in bar 23. It keeps the music going to bar 142."

  // The timeline still shows the swims that follow, and doesn't cover them with silence.
  expect drawn_lane(tab, "wren")[34..] == "Jsssss"
  expect bars_across(tab, ".silence", "x") == [25.0]
    and bars_across(tab, ".silence", "width") == [9.0]
}

test "a song that begins late gets a suggestion for its first bars" {
  var ducklings = copy Preset.first_light.brood().ducklings
  ducklings[0].take_back_boost(1)
  expect verdict_shown(open_with(ducklings, [Boost { name: :pip, bar: 20, courage: 1 }]))
    == "Nobody dares to go first until bar 20. The smallest boost is 1 for Wren, in bar 1. It keeps the music going to bar 71."
}

test "whatever the boosts, the first silence that outlasts any rest is named" (
  boosts: List<Boost>,
  has_first_wave: Bool,
) {
  set_time_limit(300s)
  var ducklings = copy Preset.first_light.brood().ducklings
  if not has_first_wave { ducklings[0].take_back_boost(1) }
  for boost in boosts.first_items(6) { ducklings = boosted(ducklings, boost) }
  said = verdict_shown(open_with(ducklings, []))

  bars = pond(ducklings)
  if bars.find_bytes(long_silence) is some(start) and bars[start..].find('x') is some(length) {
    stall = if start == 0 {
      "Nobody dares to go first"
    } else {
      "The music stalls after bar {start},"
    }

    expect said.starts_with("{stall} until bar {start + length + 1}. The smallest boost is ")
    expect not said.contains("never stalls") and not said.contains("for all 480 bars")
  } else {
    expect not said.contains("until")
  }
}

// Each needs both of the others. They all swim bars 1 to 4, and Otis is half dared in this bar.
fn open_trio(bar: Bar) -> BrowserTab {
  names: List<Name> = [:pip, :otis, :mabel]
  open_with(
    names.map(name => Duckling { name, watches: names, needs: 2, swim_bars: 4, rest_bars: 2 }),
    names.map(name => Boost { name, bar: 1, courage: 2 })
      + [Boost { name: :otis, bar, courage: 1 }],
  )
}

test "a smaller boost isn't suggested if it comes after a long silence" {
  expect verdict_shown(open_trio(40))
    == "The music stalls after bar 4. The smallest boost is 2 for Pip, in bar 7. It keeps the music going to bar 10."
}

test "a boost is looked for in the ninth empty bar" {
  expect verdict_shown(open_trio(13))
    == "The music stalls after bar 4. The smallest boost is 1 for Otis, in bar 13. It keeps the music going to bar 16."
}

test "a boost isn't looked for in the tenth empty bar" {
  expect verdict_shown(open_trio(14))
    == "The music stalls after bar 4. The smallest boost is 2 for Pip, in bar 11. It keeps the music going to bar 20."
}

// Pip and Otis need nobody, and make no short pattern. Mabel jumps in this bar and Juno in the
// next, and neither does again.
fn open_without_a_pattern(bar: Bar) -> BrowserTab {
  open_with(
    [
      Duckling { name: :pip, swim_bars: 7, rest_bars: 6 },
      Duckling { name: :otis, swim_bars: 8, rest_bars: 7 },
      Duckling { name: :mabel, watches: [:juno], needs: 1, swim_bars: 4, rest_bars: 2 },
      Duckling { name: :juno, watches: [:mabel], needs: 1, swim_bars: 4, rest_bars: 2 },
    ],
    [Boost { name: :mabel, bar, courage: 1 }],
  )
}

test "with no pattern, ducklings that stop jumping are left waiting, and get a suggestion" {
  expect verdict_shown(open_without_a_pattern(1))
    == "The music goes on, but Mabel and Juno are left waiting. The smallest boost is 1 for Mabel, in bar 7."
}

test "a duckling whose last jump is in bar 240 is left waiting" {
  expect verdict_shown(open_without_a_pattern(240))
    == "The music goes on, but Mabel is left waiting. The smallest boost is 1 for Mabel, in bar 246."
}

test "a duckling whose last jump is in bar 241 isn't left waiting" {
  expect verdict_shown(open_without_a_pattern(241))
    == "The music goes on for all 480 bars, with no short pattern."
}

test "README's first song goes from nobody daring, through a stall, to a pattern" {
  tab = open_tab("/")
  open_brood(tab, "One egg")
  tab.click("Hatch a duckling")
  tab.click(role(:tab, "Pip"))
  tab.click("Watches Otis")
  expect verdict_shown(tab)
    == "Nobody dares to go first. The smallest boost is 1 for Pip, in bar 1. It keeps the music going to bar 5."

  tab.click("Boost Pip by 1")
  tab.click("Rests 1 bar")
  expect verdict_shown(tab)
    == "The music stalls after bar 24. The smallest boost is 1 for Pip, in bar 26. It keeps the music going to bar 49."

  tab.click(role(:tab, "Otis"))
  tab.click("Rests 1 bar")
  expect verdict_shown(tab)
    == "The music never stalls. From bar 2, the same jumps come round every 5 bars."
}

test "a song that dies out too late for anybody to rest gets no suggestion" {
  tab = open_with(
    [
      Duckling { name: :pip, watches: [:otis], needs: 1, swim_bars: 8, rest_bars: 8 },
      Duckling { name: :otis, watches: [:pip], needs: 1, swim_bars: 7, rest_bars: 8 },
    ],
    List.filled_by(30, round => Boost { name: :pip, bar: 7 + 16 * round, courage: 1 }),
  )

  expect verdict_shown(tab) == "The music stalls after bar 478."
  expect tab.count(css("button.boost")) == 0 and tab.count(css(".day-boost")) == 0
}

test "ducklings that are left waiting in an endless song get a suggestion too" {
  tab = open_tab("/")
  open_brood(tab, "The big dare")
  expect verdict_shown(tab)
    == "The music goes on, but Fen, Biscuit, Wren and Moss are left waiting. The smallest boost is 1 for Fen, in bar 9."
  tab.click("Boost Fen by 1")
  expect drawn_lane(tab, "fen").starts_with("........Js")
}
