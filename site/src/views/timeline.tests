import test_tabs { BrowserTab, css, open_tab }
import ../helpers/chart { bars_across, click_at, drawn_lane, move_lane_down, point_at }
import ../helpers/page { now_shown, open_with_wren_in, pick, saved_brood }
import ../rules/duckling { Name }
import ../rules/presets { Preset }

with test_tabs

test "the chart stacks a block for each swimmer" {
  tab = open_tab("/")
  heights = List.filled_by(27, at => "{tab.count(css(".wave[data-bar='{at + 1}'] rect"))}")
  expect heights.join("") == "123456786542222246665542100"
  expect bars_across(tab, ".wave[data-bar='14'] rect", "x") == [13.06, 13.06]
}

test "a click on a waiting duckling's lane boosts it by just enough, and another takes that back" {
  set_time_limit(120s)
  tab = open_tab("/")
  point_at(tab, 3, 7)
  expect tab.texts(css(".hint")) == ["Boost Moss by 3 in bar 3"]
  click_at(tab, 3, 7)
  expect drawn_lane(tab, "moss").starts_with("..Js")
  expect tab.texts(css(".hint")) == ["Take back Moss's boost in bar 3"]
  click_at(tab, 3, 7)
  expect drawn_lane(tab, "moss").starts_with(".......Js")
  tab.hover("Play")
  expect tab.count(css(".hint")) == 0
}

test "a click on the ruler, a swim or a rest goes to that bar" {
  set_time_limit(120s)
  tab = open_tab("/")
  click_at(tab, 8, -1)
  expect now_shown(tab) == "Bar 8 8 in the pond"
  click_at(tab, 12, 1)
  expect now_shown(tab) == "Bar 12 2 in the pond"
  expect tab.texts(css(".lane-name.selected")) == ["Otis"] and tab.is_disabled("Undo")
}

// Where each shape starts, in bars from the left edge, and how many bars wide it is.
fn extents(tab: BrowserTab, shapes: Str) -> (List<F64>, List<F64>) {
  (bars_across(tab, shapes, "x"), bars_across(tab, shapes, "width"))
}

test "a lull is shaded, as far as it's in view" {
  tab = open_with_wren_in(143)
  expect extents(tab, ".silence") == ([25.0], [15.0]) and tab.is_visible("silence")
  for _ in 0..6 { tab.click("Later bars") }

  // Bars 121 to 160 are in view.
  expect extents(tab, ".silence") == ([0.0], [22.0])
  tab.click("Later bars")
  expect extents(tab, ".silence") == ([0.0], [2.0]) and not tab.is_visible("silence")
}

test "eight empty bars aren't shaded, and nine are" {
  (bar, shaded) = each((34, 0), (35, 1))
  expect extents(open_with_wren_in(bar), ".silence") == ([25.0][..shaded], [9.0][..shaded])
}

test "the passage is marked, as far as it's in view" {
  tab = open_tab("/")
  expect extents(tab, ".passage") == ([], [])
  pick(tab, 12, 41)
  expect extents(tab, ".passage") == ([11.0], [29.0])
  for _ in 0..2 { tab.click("Later bars") }
  expect extents(tab, ".passage") == ([0.0], [1.0])
  tab.click("Later bars")
  expect extents(tab, ".passage") == ([], [])
}

test "moving a lane changes nobody's jumps" {
  set_time_limit(120s)
  tab = open_tab("/")
  before = Name.all.map(name => drawn_lane(tab, name.name))
  move_lane_down(tab, "Pip", places: 2)
  expect tab.texts(css(".lane-name"))[..4] == ["Otis", "Mabel", "Pip", "Juno"]
  expect Name.all.map(name => drawn_lane(tab, name.name)) == before
}

test "a lane that's dragged lands where it's dropped, and nothing else in the brood changes" {
  set_time_limit(120s)
  tab = open_tab("/")
  tab.drag("Move Juno", "Move Pip")
  names: List<Name> = [:juno, :pip, :otis, :mabel, :fen, :biscuit, :wren, :moss]
  expect tab.texts(css(".lane-name")) == names.map(name => copy name.label)

  before = Preset.first_light.brood()
  after = saved_brood(tab)
  expect after.names() == names and (after.mood, after.tempo) == (before.mood, before.tempo)
  expect names.all(name => after.get(name) == before.get(name))
  tab.click("Undo")
  expect saved_brood(tab) == before
}

test "moving the first lane doesn't select another duckling, after the chosen one has gone" {
  set_time_limit(120s)
  tab = open_tab("/")
  tab.click("Let Pip go")
  expect tab.texts(css(".lane-name.selected")) == ["Otis"]
  move_lane_down(tab, "Otis")
  expect tab.texts(css(".lane-name"))[..2] == ["Mabel", "Otis"]
  expect tab.texts(css(".lane-name.selected")) == ["Otis"]
}
