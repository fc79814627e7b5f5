// Reads back the forecast's chart, points at it and moves its lanes.
import test_tabs { BrowserTab, css }
import ./page { numbers }

// How many bars from the timeline's left edge each shape is. Forty are in view, so each is 2.5%.
pub fn bars_across(tab: BrowserTab, shapes: Str, attribute: Str) -> List<F64> {
  numbers(tab, shapes, attribute).map(percent => (percent / 2.5).round_to(2))
}

// Reads a lane back from its drawing: J for a jump, s for the rest of a swim, and r for rest.
pub fn drawn_lane(tab: BrowserTab, name: Str) -> Text {
  lane = ".lane.duck-{name}"
  jumps = bars_across(tab, "{lane} .jump", "cx")
  (swims, lengths) =
    (bars_across(tab, "{lane} .swim", "x"), bars_across(tab, "{lane} .swim", "width"))
  (rests, ends) = (bars_across(tab, "{lane} .rest", "x1"), bars_across(tab, "{lane} .rest", "x2"))

  var marks = ""
  for bar in 0..40 {
    middle = F64(bar) + 0.5
    var mark = "."
    for at, start in swims {
      if start < middle < start + lengths[at] { mark = "s" }
    }

    for at, start in rests {
      if start < middle < ends[at] { mark = "r" }
    }

    marks.add(if jumps.has(middle) { "J" } else { mark })
  }

  marks
}

// Bars are counted from 1 at the left edge. Lanes are counted from 0, and -1 is the ruler.
pub fn point_at(tab: BrowserTab, bar: Int, lane: Int) {
  width = tab.bounding_box(css(".chart")).width
  tab.point_at(css(".chart"), (F64(bar) - 0.5) * width / 40.0, 78.0 + 24.0 * F64(lane))
}

pub fn click_at(tab: BrowserTab, bar: Int, lane: Int) {
  point_at(tab, bar, lane)
  tab.pointer_down()
  tab.pointer_up()
}

pub fn move_lane_down(tab: BrowserTab, label: Str, places: Int = 1) {
  was_at = tab.texts(css(".lane-name")).find(label) else panic("{label} has no lane")
  tab.focus("Move {label}")
  tab.press("space")
  for _ in 0..places { tab.press("down") }
  tab.press("space")
  expect tab.texts(css(".lane-name"))[was_at + places] == label
}
