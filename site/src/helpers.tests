import json
import test_tabs { BrowserTab, css, open_tab }
import ./music/notes { Note }
import ./rules/brood { Brood }
import ./rules/duckling { Bar, Boost }
import ./rules/link
import ./rules/presets { Preset }
import ./sound/speaker { Speaker }

// The numbers in one attribute of each shape that matches, without any percent sign.
pub fn numbers(tab: BrowserTab, shapes: Str, attribute: Str) -> List<F64> {
  List.filled_by(tab.count(css(shapes)), at => {
    text = tab.attribute(css("{shapes}:nth-child({at + 1} of {shapes})"), attribute)
      else panic("no {attribute}")
    text.replace("%", "").to_float() else panic("{text} isn't a number")
  })
}

// How many bars from the timeline's left edge each shape is. Forty are in view, so each is 2.5%.
pub fn bars_across(tab: BrowserTab, shapes: Str, attribute: Str) -> List<F64> {
  numbers(tab, shapes, attribute).map(percent => (percent / 2.5).round_to(2))
}

// Reads a lane back from its drawing: J for a jump, s for the rest of a swim, and r for rest.
pub fn drawn_lane(tab: BrowserTab, name: Str) -> Text {
  lane = ".lane.duck-{name}"
  jumps = bars_across(tab, "{lane} .jump", "cx")
  (swims, lengths) =
    (bars_across(tab, "{lane} .swim", "x"), bars_across(tab, "{lane} .swim", "width"))
  (rests, ends) = (bars_across(tab, "{lane} .rest", "x1"), bars_across(tab, "{lane} .rest", "x2"))

  var marks = ""
  for bar in 0..40 {
    middle = F64(bar) + 0.5
    var mark = "."
    for at, start in swims {
      if start < middle < start + lengths[at] { mark = "s" }
    }

    for at, start in rests {
      if start < middle < ends[at] { mark = "r" }
    }

    marks.add(if jumps.has(middle) { "J" } else { mark })
  }

  marks
}

pub data QuietSpeaker { is_in_time: Bool = true }

pub QuietSpeaker is Speaker {
  fn wake(self) {}

  fn prepare(self, _notes: List<Note>, _step_seconds: F64) {}

  fn stand_by(self, _notes: List<Note>, _step_seconds: F64) {}

  fn sing(self, _notes: List<Note>, _step_seconds: F64, _due: F64) {}

  fn sing_instead(self, _notes: List<Note>, _step_seconds: F64, _due: F64) -> Bool { @is_in_time }

  fn hush(self) {}
}

pub fn now_shown(tab: BrowserTab) -> Text { tab.texts(css(".now"))[0] }

pub fn verdict_shown(tab: BrowserTab) -> Text { tab.texts(css(".verdict p"))[0] }

pub fn passage_shown(tab: BrowserTab) -> Text {
  (first, last) = (tab.value("From bar"), tab.value("To bar"))
  if first.is_empty() and last.is_empty() { "none" } else { "{first} to {last}" }
}

pub fn enter(tab: BrowserTab, field: Str, text: Str) {
  tab.type(field, text)
  tab.press("enter")
}

pub fn pick(tab: BrowserTab, first: Bar, last: Bar) {
  enter(tab, "From bar", "{first}")
  enter(tab, "To bar", "{last}")
}

pub fn open_brood(tab: BrowserTab, label: Str) {
  tab.click("Broods")
  tab.click(label)
}

// First light, with a boost of 1 for Wren in this bar.
pub fn open_with_wren_in(bar: Bar) -> BrowserTab {
  var brood = Preset.first_light.brood()
  brood.boost(Boost { name: :wren, bar, courage: 1 })
  open_tab("/#{link.write(brood)}")
}

pub fn saved_brood(tab: BrowserTab) -> Brood {
  json.try_decode<Brood>(tab.stored(:local, "brood") else "") else panic("no brood is saved")
}
