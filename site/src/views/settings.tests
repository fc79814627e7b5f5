import json
import test_tabs { BrowserTab, css, open_tab, wait }
import ../helpers/hearing { QuietSpeaker }
import ../helpers/page { enter, now_shown, saved_brood }
import ../sound/speaker { Speaker }

with test_tabs, Speaker = QuietSpeaker {}

test "the tempo and the time of day change what's heard" {
  tab = open_tab("/")
  tab.set_frame_rate(2)
  tab.type("Tempo", "150")
  tab.click("Dusk")
  expect tab.is_visible("150 bpm") and tab.count(css(".pond.dusk")) == 1
  tab.click("Play")

  // A bar lasts 1.6 seconds, and the first begins after 0.5.
  wait(3750ms)
  expect now_shown(tab) == "Bar 3 3 in the pond"
  expect Speaker.sing.calls[6].args.notes == [:tone(:marimba, 69, 0)]
  expect Speaker.sing.calls[4].args.notes[0] == :tone(:marimba, 64, 0)
}

test "Undo puts the slider back" {
  tab = open_tab("/")
  tab.type("Tempo", "70")
  tab.click("Undo")
  expect tab.value("Tempo") == "112" and tab.is_visible("112 bpm")
}

// Where the middle of the thumb is at this tempo. The thumb is 16 pixels wide.
fn spot_of(tab: BrowserTab, tempo: Int) -> (F64, F64) {
  box = tab.bounding_box("Tempo")
  share = F64(tempo - slowest) / F64(fastest - slowest)
  (8.0 + share * (box.width - 16.0), box.height / 2.0)
}

fn point_at_tempo(tab: BrowserTab, tempo: Int) {
  (x, y) = spot_of(tab, tempo)
  tab.point_at("Tempo", x, y)
}

// Presses at the first of these tempos, and moves through the rest, without letting go.
fn drag_through(tab: BrowserTab, tempos: [Int]) {
  for at, tempo in tempos {
    point_at_tempo(tab, tempo)
    if at == 0 { tab.pointer_down() }
    expect_shown(tab, tempo)
  }
}

fn expect_shown(tab: BrowserTab, tempo: Int) {
  expect (tab.value("Tempo"), tab.texts(css("output"))[0]) == ("{tempo}", "{tempo} bpm")
}

// Clicks the slider at 150, and then drags its thumb away and back.
fn open_after_a_drag_to_nowhere() -> BrowserTab {
  tab = open_tab("/")
  drag_through(tab, [150])
  tab.pointer_up()
  drag_through(tab, [150, 100, 150])
  tab.pointer_up()
  tab
}

test "after a drag that ends where it began, Undo still puts the slider back" {
  set_time_limit(120s)
  tab = open_after_a_drag_to_nowhere()
  tab.press("ctrl+z")
  expect_shown(tab, 112)
  expect saved_brood(tab).tempo == 112 and tab.is_disabled("Undo")
  tab.press("right")
  expect_shown(tab, 113)
  expect saved_brood(tab).tempo == 113
}

test "after a drag that ends where it began, the slider still follows another tab" {
  set_time_limit(120s)
  other = open_tab("/")
  tab = open_after_a_drag_to_nowhere()
  enter(other, "Tempo", "90")
  expect_shown(tab, 90)
}

type Ending = let_go | let_go_outside | undo_and_let_go | lift_finger | touch_interrupted

fn drag(tab: BrowserTab, tempos: [Int], ending: Ending) {
  if ending is :lift_finger | :touch_interrupted {
    for at, tempo in tempos {
      (x, y) = spot_of(tab, tempo)
      if at == 0 { tab.finger_down("Tempo", x, y) } else { tab.finger_move("Tempo", x, y) }
    }
  } else {
    drag_through(tab, tempos)
  }

  match ending {
    :let_go => tab.pointer_up()
    :let_go_outside => {
      tab.point_at("Tempo", spot_of(tab, tempos[tempos.size - 1]).0, -80.0)
      tab.pointer_up()
    }
    :undo_and_let_go => {
      tab.press("ctrl+z")
      tab.pointer_up()
    }
    :lift_finger => tab.finger_up()
    :touch_interrupted => tab.cancel_touch()
  }
}

test "however a drag ends, it's one step of Undo at most, and the brood's tempo is shown from then on" {
  set_time_limit(120s)
  ending = each(Ending.all)
  (start, end) = each((150, 150), (150, 130), (80, 150))
  tab = open_tab("/")
  drag(tab, [150], :let_go)
  drag(tab, [start, 100, end], ending)
  expect_shown(tab, end)
  expect saved_brood(tab).tempo == end

  // The focus stays on the slider, since its loss could hide a stale tempo.
  tab.press("ctrl+z")
  expect_shown(tab, if end == 150 or ending == :undo_and_let_go { 112 } else { 150 })
  expect_shown(tab, saved_brood(tab).tempo)
  var brood = saved_brood(tab)
  brood.tempo = 90
  tab.store(:local, "brood", json.encode(brood))
  expect_shown(tab, 90)
  tab.press("right")
  expect_shown(tab, 91)
}
