import test_tabs { BrowserTab, css, open_tab }
import ../helpers/chart { bars_across, click_at, drawn_lane, point_at }
import ../helpers/page { now_shown, numbers, open_with_wren_in, pick, verdict_shown }

with test_tabs

test "a lane shows each jump, swim and rest in its own bars" {
  tab = open_tab("/")
  expect drawn_lane(tab, "pip") == "Jsssssssrrrrrr.Jsssssssrrrrrr..........."
  expect drawn_lane(tab, "biscuit") == ".....JsssssrrrJsssssrrr................."
  expect drawn_lane(tab, "moss") == ".......Jsssssssrrrrrr..................."
}

test "the chart stacks a block for each swimmer" {
  tab = open_tab("/")
  heights = List.filled_by(27, at => "{tab.count(css(".wave[data-bar='{at + 1}'] rect"))}")
  expect heights.join("") == "123456786542222246665542100"
  expect bars_across(tab, ".wave[data-bar='14'] rect", "x") == [13.06, 13.06]
}

test "lines run to a jump from the swimmers that dared it" {
  tab = open_tab("/")

  // Pip's first jump is a boost's doing. Biscuit, in the sixth lane, dares the second.
  expect bars_across(tab, ".dares.selected line", "x1") == [14.5]
  expect bars_across(tab, ".dares.selected line", "x2") == [15.5]
  expect numbers(tab, ".dares.selected line", "y1") == [66.0 + 24.0 * 5.5]
  expect numbers(tab, ".dares.selected line", "y2") == [66.0 + 24.0 * 0.5]
}

test "a swim that began out of view is drawn without a jump" {
  tab = open_tab("/")
  expect tab.is_disabled("Earlier bars")
  tab.click("Later bars")
  expect tab.texts(css(".bar-number"))[..2] == ["21", "25"]
  expect drawn_lane(tab, "pip") == "sssrrrrrr..............................."
}

test "a click on a waiting duckling's lane boosts it by just enough, and another takes that back" {
  set_time_limit(120s)
  tab = open_tab("/")
  point_at(tab, 3, 7)
  expect tab.texts(css(".hint")) == ["Boost Moss by 3 in bar 3"]
  click_at(tab, 3, 7)
  expect drawn_lane(tab, "moss").starts_with("..Js")
  expect tab.texts(css(".hint")) == ["Take back Moss's boost in bar 3"]
  click_at(tab, 3, 7)
  expect drawn_lane(tab, "moss").starts_with(".......Js")
  tab.hover("Play")
  expect tab.count(css(".hint")) == 0
}

test "a click on the ruler, a swim or a rest goes to that bar" {
  set_time_limit(120s)
  tab = open_tab("/")
  click_at(tab, 8, -1)
  expect now_shown(tab) == "Bar 8 8 in the pond"
  click_at(tab, 12, 1)
  expect now_shown(tab) == "Bar 12 2 in the pond"
  expect tab.texts(css(".lane-name.selected")) == ["Otis"] and tab.is_disabled("Undo")
}

test "with its first boost taken back, nobody goes first" {
  tab = open_tab("/")
  tab.click("Take back the boost in bar 1")
  expect verdict_shown(tab).starts_with("Nobody dares to go first. The smallest boost is 1 for")
  expect tab.count(css(".swim")) == 0
  tab.click("Jump next bar")
  expect verdict_shown(tab).starts_with("The music stalls after bar 25.")
    and tab.is_disabled("Jump next bar")
}

test "a boost that has become too small is drawn faintly" {
  tab = open_tab("/")
  tab.click("Needs 2 swimmers")
  expect tab.texts(css(".badge-idle")) == ["+1"] and tab.count(css(".badge-given")) == 0
}

test "a duckling that needs nobody isn't drawn as dared" {
  tab = open_tab("/")
  tab.click("Needs 0 swimmers")
  tab.click("Rests 1 bar")

  // Pip jumps again in bar 10, when Fen and Biscuit are both in the pond.
  expect tab.count(css(".lane.selected .jump")) == 5 and tab.count(css(".dares.selected line")) == 0
}

test "taking back one boost leaves the others" {
  tab = open_tab("/")
  for _ in 0..14 { tab.click("Next bar") }
  tab.click("Jump next bar")
  tab.click("Take back the boost in bar 15")
  expect tab.texts(css(".given")) == ["+1 in bar 1"]
}

// Where each shape starts, in bars from the left edge, and how many bars wide it is.
fn extents(tab: BrowserTab, shapes: Str) -> (List<F64>, List<F64>) {
  (bars_across(tab, shapes, "x"), bars_across(tab, shapes, "width"))
}

test "a lull is shaded, as far as it's in view" {
  tab = open_with_wren_in(143)
  expect extents(tab, ".silence") == ([25.0], [15.0]) and tab.is_visible("silence")
  for _ in 0..6 { tab.click("Later bars") }

  // Bars 121 to 160 are in view.
  expect extents(tab, ".silence") == ([0.0], [22.0])
  tab.click("Later bars")
  expect extents(tab, ".silence") == ([0.0], [2.0]) and not tab.is_visible("silence")
}

test "eight empty bars aren't shaded, and nine are" {
  (bar, shaded) = each((34, 0), (35, 1))
  expect extents(open_with_wren_in(bar), ".silence") == ([25.0][..shaded], [9.0][..shaded])
}

test "the passage is marked, as far as it's in view" {
  tab = open_tab("/")
  expect extents(tab, ".passage") == ([], [])
  pick(tab, 12, 41)
  expect extents(tab, ".passage") == ([11.0], [29.0])
  for _ in 0..2 { tab.click("Later bars") }
  expect extents(tab, ".passage") == ([0.0], [1.0])
  tab.click("Later bars")
  expect extents(tab, ".passage") == ([], [])
}
