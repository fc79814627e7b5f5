import test_tabs { BrowserTab, css, open_tab, wait }
import ../helpers/page { open_at_bar, pick }

with test_tabs

fn doing(tab: BrowserTab, activity: Str) -> List<Text> {
  tab.texts(css(".duckling:has(.duck.{activity}) .name"))
}

test "each duckling is drawn where the song has it" {
  tab = open_at_bar(13)
  expect doing(tab, "swimming") == ["Wren", "Moss"]
  expect doing(tab, "waiting") == ["Mabel"]
  expect doing(tab, "resting") == ["Pip", "Otis", "Juno", "Fen", "Biscuit"]
  expect tab.attribute(css(".pond"), "aria-label") == "In the pond: Wren, Moss"
  tab.click("Next bar")
  expect doing(tab, "waking") == ["Pip", "Biscuit"]
}

test "a waiting duckling has a light for each swimmer it needs, lit for each that it sees" {
  tab = open_at_bar(2)
  expect tab.count(css(".duck-juno .light")) == 3
  expect tab.count(css(".duck-juno .light.lit")) == 2
  expect tab.count(css(".gaze.seen.duck-juno")) == 2
  expect tab.count(css(".duck-moss .light.lit")) == 1
  expect tab.count(css(".duck-otis .light")) == 0
}

test "the mother calls in the bar before a boost" {
  tab = open_at_bar(0)
  expect tab.texts(css(".call")) == ["Go on, Pip!"]
  expect tab.count(css(".duck-pip .light.boosted")) == 1
  tab.click("Next bar")
  expect tab.count(css(".call")) == 0
}

// This test plays through the real speaker, so it runs in Chromium.
test "a duckling falls in the last beat before its jump, and flies home at the end of its swim" {
  set_time_limit(120s)
  tab = open_at_bar(7)
  tab.set_frame_rate(10)
  tab.click("Play")
  wait(1900ms)
  expect doing(tab, "falling") == ["Moss"]
  wait(2400ms)
  expect doing(tab, "flying") == ["Pip", "Otis"]
}

test "clicking a duckling selects it" {
  tab = open_at_bar(0)
  tab.click(css(".duck-wren .plate"))
  expect tab.texts(css(".lane-name.selected")) == ["Wren"]
}

test "the selected duckling's lines end under those it watches" {
  tab = open_at_bar(0)
  tab.click(css(".duck-wren .plate"))

  // Wren has the seventh seat of eight, and Biscuit the sixth.
  line = tab.attribute(css(".gaze"), "d") else ""
  expect line.starts_with("M 720 ") and line.ends_with(" 636 202")
}

test "in a loop's last bar, the mother calls for a boost in its first, and not for one after it" {
  (first, last, calls) = each((23, 25, 1), (20, 22, 0))
  tab = open_at_bar(0)
  tab.click("Boost Wren by 1")
  pick(tab, first, last)
  tab.click("Loop")
  for _ in first..last { tab.click("Next bar") }
  expect tab.count(css(".call")) == calls
}

test "no notes float up from the bar before a loop" {
  tab = open_at_bar(2)
  expect tab.count(css(".duck-pip .note")) == 3
  pick(tab, 2, 4)
  tab.click("Loop")
  expect tab.count(css(".duck-pip .note")) == 1
}

test "the mother calls one duckling by its name, and several her dears" {
  tab = open_tab("/")
  expect tab.texts(css(".call")) == ["Go on, Pip!"]
  tab.click("Everybody in")
  expect tab.texts(css(".call")) == ["Go on, dears!"]
  tab.click("Undo")
  expect tab.texts(css(".call")) == ["Go on, Pip!"]
}
