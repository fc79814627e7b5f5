import test_tabs { wait }
import ../helpers/hearing { QuietSpeaker, open_looping, start_playing, steps_cued, wait_bars }
import ../helpers/songs { first_light }
import ../rules/duckling { Duckling }
import ../sound/speaker { Speaker }

with test_tabs, Speaker = QuietSpeaker {}

test "each note is announced before it's sung" {
  _ = start_playing()
  wait(3s)
  announced = Speaker.prepare.calls.map(call => call.args.notes)
  sung = steps_cued()
  expect announced.size == sung.size + 15 and announced[..sung.size - 1] == sung[1..]
}

test "notes that a change brings in are announced before they're sung too" {
  tab = start_playing()
  wait(3s)
  (announcements, cued) = (Speaker.prepare.calls.size, Speaker.sing.calls.size)
  tab.click("Night")
  announced = Speaker.prepare.calls[announcements..].flat_map(call => call.args.notes)
  wait(2s)
  sung = Speaker.sing.calls[cued..].flat_map(call => call.args.notes)
  expect sung.size > 10 and sung.all(note => announced.has(note))
}

test "the notes of a loop's first bar are announced before it comes round" {
  tab = open_looping(first_light(3, 4))
  tab.click("Play")
  wait_bars(1.6)
  announced = Speaker.prepare.calls.map(call => call.args.notes)
  wait_bars(1.0)
  expect announced.size > 36
    and announced == Speaker.sing.calls[1..=announced.size].map(call => call.args.notes)
}

test "the notes that Everybody in would open the next bar with are ready before it's pressed" {
  var brood = first_light(1, 2)
  brood.put(Duckling { ..brood.ducklings[7], voice: :hum, part: ".5.............." })
  tab = open_looping(brood)
  tab.click("Play")
  wait_bars(0.75)
  ready = Speaker.stand_by.calls.flat_map(call => call.args.notes)
    + Speaker.prepare.calls.flat_map(call => call.args.notes)
  tab.press("e")
  wait_bars(0.5)
  entrance = Speaker.sing.calls[16..18].flat_map(call => call.args.notes)
  expect entrance.count(note => note.voice() == :hum) == 6
  expect entrance.all(note => ready.has(note))
}
