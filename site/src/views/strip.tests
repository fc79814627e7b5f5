import test_tabs { BrowserTab, css, open_tab }
import ../helpers/page {
  copy_link, now_shown, numbers, open_brood, open_on_phone, open_with_wren_in, passage_shown, pick,
  verdict_shown,
}
import ../rules/presets { Preset }
import ../rules/song { forecast }

with test_tabs

// The outline's height in each bar, from bar 1.
fn swimmers_drawn(tab: BrowserTab) -> List<Int> {
  drawn = tab.attribute(css(".day-swimmers"), "d") else panic("there's no outline")
  drawn
    .replace("M0 0", "")
    .replace("V0Z", "")
    .split_text("h1")
    .list()[..last_bar]
    .map(step => -(step[1..].to_int() else panic("{step} isn't a step")))
}

fn in_bars(percent: F64) -> Int { (percent * 4.8).round().to_int_clamped() }

// The first and last bar of each band.
fn bands(tab: BrowserTab, shapes: Str) -> List<(Int, Int)> {
  (starts, widths) = (numbers(tab, shapes, "x"), numbers(tab, shapes, "width"))
  List.filled_by(starts.size, at => (in_bars(starts[at]) + 1, in_bars(starts[at] + widths[at])))
}

// The bar in whose middle each mark is.
fn marks(tab: BrowserTab, shapes: Str, attribute: Str) -> List<Int> {
  numbers(tab, shapes, attribute).map(percent => in_bars(percent + 0.5 / 4.8))
}

test "the strip shows First light's swimmers, its silence and its suggested boost" {
  tab = open_tab("/")
  swimmers = swimmers_drawn(tab)
  expect (swimmers[0], swimmers[7], swimmers[24]) == (1, 8, 1) and swimmers[25..].sum() == 0
  expect bands(tab, ".day-silence") == [(26, 480)] and marks(tab, ".day-boost", "cx") == [23]
}

test "the strip has the swimmers of every bar, and follows a change of brood" {
  preset = each(Preset.all)
  tab = open_tab("/")
  open_brood(tab, preset.label)
  expect swimmers_drawn(tab)
    == forecast(preset.brood().ducklings).scenes[1..].map(scene => scene.swimmers().size)
  expect tab.count(css(".day-boost")) == tab.count(css("button.boost"))
}

test "the strip shades a lull, and the silence at the end too" {
  expect bands(open_with_wren_in(143), ".day-silence") == [(26, 142), (214, 480)]
}

test "the strip doesn't shade eight empty bars" {
  expect bands(open_with_wren_in(34), ".day-silence") == [(105, 480)]
}

test "the strip marks the playhead, the bars in view and the passage" {
  tab = open_tab("/")
  expect bands(tab, ".day-in-view") == [(1, 40)] and bands(tab, ".day-passage").is_empty()
  for _ in 0..7 { tab.click("Next bar") }
  tab.click("Later bars")
  pick(tab, 101, 108)
  expect marks(tab, ".day-playhead", "x1") == [7]
  expect bands(tab, ".day-in-view") == [(21, 60)] and bands(tab, ".day-passage") == [(101, 108)]
}

fn x_of(tab: BrowserTab, bar: Int) -> F64 {
  (F64(bar) - 0.5) * tab.bounding_box(css(".strip")).width / 480.0
}

fn point_at(tab: BrowserTab, bar: Int) { tab.point_at(css(".strip"), x_of(tab, bar), 12.0) }

fn click_at(tab: BrowserTab, bar: Int) {
  point_at(tab, bar)
  tab.pointer_down()
  tab.pointer_up()
}

test "a click goes to that bar, and the forecast shows it" {
  set_time_limit(120s)
  tab = open_tab("/")
  tab.click("Boost Wren by 1")
  click_at(tab, 100)
  expect now_shown(tab) == "Bar 100 2 in the pond" and tab.count(css(".playhead")) == 1
  expect tab.attribute(css(".pond"), "aria-label") == "In the pond: Biscuit, Moss"
  expect passage_shown(tab) == "none"
  for bar in [1, 480, 2, 479] {
    click_at(tab, bar)
    expect now_shown(tab).starts_with("Bar {bar} ") and tab.count(css(".playhead")) == 1
  }
}

test "the strip's keys go to any bar" {
  tab = open_tab("/")
  tab.focus("Playhead")
  for (key, bar) in [
    ("right", 1), ("pageup", 41), ("up", 42), ("end", 480), ("right", 480), ("left", 479),
    ("pagedown", 439), ("down", 438), ("home", 1),
  ] {
    tab.press(key)
    expect now_shown(tab).starts_with("Bar {bar} ")
    expect tab.attribute("Playhead", "aria-valuenow") == "{bar}"
  }
}

fn drag(tab: BrowserTab, bars: [Int]) {
  point_at(tab, bars[0])
  tab.pointer_down()
  for bar in bars[1..] { point_at(tab, bar) }
  tab.pointer_up()
}

test "a drag picks a passage, which is saved, goes in links, and is one step of Undo" {
  set_time_limit(120s)
  verdict = "The music stalls after bar 142. The smallest boost is 1 for Wren, in bar 143. It keeps the music going to bar 228."
  tab = open_tab("/")
  tab.click("Boost Wren by 1")
  click_at(tab, 100)
  drag(tab, [108, 105, 90, 101])
  expect passage_shown(tab) == "101 to 108" and verdict_shown(tab) == verdict
  expect now_shown(tab) == "Bar 100 2 in the pond"
  tab.click("Undo")
  expect passage_shown(tab) == "none" and verdict_shown(tab) == verdict

  tab.click("Redo")
  friend = open_tab(copy_link(tab), browser: "friend")
  tab.reload()
  expect passage_shown(tab) == "101 to 108" and passage_shown(friend) == "101 to 108"
}

test "a drag goes either way, stops at the strip's ends, and may come back to one bar" {
  set_time_limit(120s)
  tab = open_tab("/")
  for (from, via, to, picked) in [
    (101, 104, 108, "101 to 108"),
    (20, 10, -5, "1 to 20"),
    (470, 480, 520, "470 to 480"),
    (50, 60, 50, "50 to 50"),
  ] {
    drag(tab, [from, via, to])
    expect passage_shown(tab) == picked and now_shown(tab) == "Ready 0 in the pond"
  }
}

test "the strip says what a click or a drag will do, and a click that wobbles keeps the passage" {
  set_time_limit(120s)
  tab = open_tab("/")
  point_at(tab, 30)
  expect tab.texts(css(".day-hint")) == ["Go to bar 30, or drag"]
  tab.pointer_down()
  point_at(tab, 12)
  expect tab.texts(css(".day-hint")) == ["Pick bars 12 to 30"]
  expect bands(tab, ".day-passage") == [(12, 30)] and tab.is_disabled("Undo")
  tab.pointer_up()
  drag(tab, [8, 9])
  expect passage_shown(tab) == "12 to 30" and now_shown(tab) == "Bar 8 8 in the pond"
}

test "a finger taps and drags on a phone, and a drag that's canceled changes nothing" {
  set_time_limit(120s)
  tab = open_on_phone(390, 800)
  tab.finger_down(css(".strip"), x_of(tab, 100), 12.0)
  tab.finger_up()
  expect now_shown(tab) == "Bar 100 0 in the pond" and passage_shown(tab) == "none"

  tab.finger_down(css(".strip"), x_of(tab, 200), 12.0)
  for bar in [170, 140] { tab.finger_move(css(".strip"), x_of(tab, bar), 12.0) }
  tab.finger_up()
  expect passage_shown(tab) == "140 to 200"

  tab.finger_down(css(".strip"), x_of(tab, 300), 12.0)
  tab.finger_move(css(".strip"), x_of(tab, 400), 12.0)
  tab.cancel_touch()
  expect bands(tab, ".day-passage") == [(140, 200)] and now_shown(tab) == "Bar 100 0 in the pond"
}

test "in a narrow window the Page keys go 16 bars, and a screen reader is told who is in each" {
  tab = open_tab("/")
  tab.resize(390, 800)
  tab.focus("Playhead")
  for (key, told) in [
    ("home", "Bar 1, 1 in the pond"),
    ("pageup", "Bar 17, 4 in the pond"),
    ("pageup", "Bar 33, 0 in the pond"),
    ("pagedown", "Bar 17, 4 in the pond"),
  ] {
    tab.press(key)
    expect tab.attribute("Playhead", "aria-valuetext") == told
  }
}
