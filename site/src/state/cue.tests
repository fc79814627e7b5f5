import test_tabs { BrowserTab, css, open_tab, role, wait }
import ../helpers/chart { click_at }
import ../helpers/hearing {
  QuietSpeaker, expect_heard, expect_steady_beat, open_looping, play_to_step, steps_heard, steps_in,
  wait_bars,
}
import ../helpers/page { enter, now_shown, open_linked, saved_brood }
import ../helpers/songs { brood_of, first_light }
import ../music/voice { Voice }
import ../rules/brood { Brood }
import ../rules/duckling { Boost, Duckling, Name }
import ../rules/song { forecast }
import ../sound/speaker { Speaker }

with test_tabs, Speaker = QuietSpeaker {}

test "a new passage begins at the next bar line, whichever step it's picked in" {
  set_time_limit(120s)
  brood = first_light(3, 4)
  tab = open_looping(brood)
  step = each(0, 1, 14, 15)
  play_to_step(tab, step)
  enter(tab, "From bar", "17")
  wait_bars(3.0 - F64(step) / 16.0)
  expect_heard(brood, [3, 17, 17])
  expect now_shown(tab).starts_with("Bar 17 ")
}

test "the switch is obeyed even in the passage's last step" {
  (presses, bars) = each((1, [3, 4, 5]), (2, [3, 3, 3]))
  brood = first_light(3, 3)
  tab = open_looping(brood)
  play_to_step(tab, 15)
  for _ in 0..presses { tab.click("Loop") }
  wait_bars(2.0)
  expect_heard(brood, bars)
}

test "a bar that has already begun to sound is finished, and the beat doesn't move"
    with Speaker = QuietSpeaker { is_in_time: false } {
  brood = first_light(3, 4)
  tab = open_looping(brood)
  play_to_step(tab, 15)
  enter(tab, "From bar", "17")
  wait_bars(3.0)
  expect_heard(brood, [3, 4, 17, 17])
}

test "switching Loop off in the last step of the day ends the song" {
  tab = open_looping(first_light(480, 480))
  play_to_step(tab, 15)
  tab.click("Loop")
  wait(1s)
  expect now_shown(tab) == "Bar 480 0 in the pond" and tab.is_visible("Play")
}

test "everybody comes in on the bar's first step, whichever step before it they're called in" {
  set_time_limit(120s)
  (last, next, step) = each((4, 4, 0), (4, 4, 14), (4, 4, 15), (3, 3, 15))
  tab = open_looping(first_light(3, last))
  play_to_step(tab, step)
  tab.press("e")
  wait_bars(2.0 - F64(step) / 16.0)
  brood = saved_brood(tab)
  expect forecast(brood.ducklings).scenes[next].swimmers().size == 8
  expect steps_heard()[16..32] == steps_in(brood, [next])
  expect_steady_beat()
}

test "if the first step has begun to sound, they come in on the second, and the beat doesn't move"
    with Speaker = QuietSpeaker { is_in_time: false } {
  before = first_light(3, 4)
  tab = open_looping(before)
  play_to_step(tab, 15)
  tab.press("e")
  wait_bars(0.5)
  expect steps_heard()[16] == steps_in(before, [4])[0]
  expect steps_heard()[17..20] == steps_in(saved_brood(tab), [4])[1..4]
  expect_steady_beat()
}

test "a press while paused in a bar's last step sounds nothing" {
  tab = open_looping(first_light(3, 4))
  play_to_step(tab, 15)
  tab.click("Pause")
  tab.press("e")
  expect tab.is_disabled("Everybody in") and Speaker.sing_instead.calls.is_empty()
}

test "Jump next bar, early in a bar's last step, brings the duckling in on the first, on the beat" {
  set_time_limit(120s)
  (has_loop, step) = each((false, 4 + 31), (true, 63))
  tab = if has_loop { open_looping(first_light(3, 6)) } else { open_tab("/") }
  tab.set_frame_rate(1)
  tab.click(role(:tab, "Moss"))
  tab.click("Play")
  wait(100ms)
  wait_bars((F64(step) + 0.1) / 16.0)
  expect now_shown(tab).starts_with(if has_loop { "Bar 6 " } else { "Bar 2 " })
  tab.click("Jump next bar")
  expect tab.texts(css(".given")) == ["+3 in bar 3"]
  wait_bars(0.5)

  // A hum is a chord of three notes.
  entrance = steps_heard()[step + 1]
  voices: List<Voice> = [:marimba, :bass, :hum, :hum, :hum, :bells]
  expect entrance[..6].map(note => note.voice()) == voices.map(voice => some(voice))
  expect entrance[6..] == [:plop] and Set.of(entrance).size == 7
  expect_steady_beat()
}

// The ways in which Wren can be boosted into bar 23, which is also the suggestion.
type Way = button | key | lane | suggestion | everybody | key_and_everybody

fn boost_wren(tab: BrowserTab, way: Way) {
  match way {
    :button => tab.click("Jump next bar")
    :key => tab.press("j")
    :lane => click_at(tab, 23, Int(Name.wren))
    :suggestion => tab.click("Boost Wren by 1")
    :everybody => tab.press("e")
    :key_and_everybody => for key in ["j", "e"] { tab.press(key) }
  }
}

test "however a duckling is boosted into the next bar, that whole bar is heard, once and on the beat" {
  set_time_limit(120s)
  way = each(Way.all)
  (first, step) = each((22, 14), (22, 15), (23, 15))
  tab = open_looping(first_light(first, 23))
  tab.click(role(:tab, "Wren"))
  play_to_step(tab, step)
  boost_wren(tab, way)
  wait_bars(1.25)
  brood = saved_brood(tab)
  expect forecast(brood.ducklings).scenes[23].has_jumped(:wren)
  expect steps_heard()[16..32] == steps_in(brood, [23])
  expect_steady_beat()
}

test "however it's boosted, a first step that has begun to sound is left alone, as is the beat"
    with Speaker = QuietSpeaker { is_in_time: false } {
  set_time_limit(120s)
  before = first_light(22, 23)
  tab = open_looping(before)
  tab.click(role(:tab, "Wren"))
  play_to_step(tab, 15)
  boost_wren(tab, each(Way.all))
  wait_bars(1.25)
  after = saved_brood(tab)
  expect forecast(after.ducklings).scenes[23].has_jumped(:wren)
  expect steps_heard()[16..32] == steps_in(before, [23])[..1] + steps_in(after, [23])[1..]
  expect_steady_beat()
}

// Pip plays the hat on every step, and Moss is boosted into bar 3 to hum one chord.
fn hat_and_hum() -> Brood {
  brood_of(
    [
      Duckling { name: :pip, swim_bars: 8, voice: :drums, part: "7777777777777777" },
      Duckling { name: :moss, watches: [:wren], needs: 1, voice: :hum, part: "1..............." },
      Duckling { name: :wren, watches: [:moss], needs: 1 },
    ],
    [Boost { name: :moss, bar: 3, courage: 1 }],
    tempo: 70,
  )
}

test "taking back a boost silences a bar's first step, unless that has been cued" {
  (steps_into_bar_2, is_cued) = each((8.0, false), (15.1, true))
  tab = open_linked(hat_and_hum())
  tab.set_frame_rate(1)
  tab.click(role(:tab, "Moss"))
  tab.click("Play")
  wait(100ms + (Duration.from_float_seconds((20.0 + steps_into_bar_2) * 15.0 / 70.0) else 0s))
  expect now_shown(tab) == "Bar 2 1 in the pond"
  tab.click("Take back the boost in bar 3")
  wait(2s)
  expect now_shown(tab) == "Bar 3 1 in the pond"

  first_step = steps_heard()[4 + 2 * 16]
  if is_cued {
    expect first_step.size == 5 and first_step[0] == :hit(:hat) and first_step[4] == :plop
    expect first_step[1..4].all(note => note.voice() == :hum)
  } else {
    expect first_step == [:hit(:hat)]
  }
}
