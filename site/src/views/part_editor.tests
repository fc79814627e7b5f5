import test_tabs { BrowserTab, css, open_tab, role, wait }
import ../helpers/hearing { QuietSpeaker, notes_heard }
import ../sound/speaker { Speaker }

with test_tabs, Speaker = QuietSpeaker {}

fn part_shown(tab: BrowserTab) -> Text {
  List
    .filled_by(steps, step => {
      lit = [1, 2, 3, 4, 5, 6, 7, 8].filter(
        row => tab.attribute(css("#cell-{step}-{row}"), "aria-pressed") == "true"
      )
      if lit.is_empty() { "." } else { lit.map(row => "{row}").join("") }
    })
    .join("")
}

test "a press puts a note in a step, moves it or takes it away, and sounds it" {
  tab = open_tab("/")
  expect part_shown(tab) == "1.3.4..6..5.4.3."
  tab.click("G4, step 2")
  tab.click("A5, step 3")
  tab.click("F4, step 1")
  expect part_shown(tab) == ".28.4..6..5.4.3."
  expect notes_heard() == [:tone(:marimba, 67, 0), :tone(:marimba, 81, 0)]
  tab.click(role(:tab, "Otis"))
  expect part_shown(tab) == "1..1..4.1..1.4.6"
}

test "the song plays the part and the voice that were chosen" {
  tab = open_tab("/")
  tab.set_frame_rate(2)
  tab.click("Clear the part")
  tab.type("Sings", "Drums")
  tab.click("Play")
  tab.click("Snare, step 5")
  wait(2s)
  expect notes_heard() == [:plop, :hit(:snare)]
}

test "the arrows move round the grid, and stop at its edges" {
  tab = open_tab("/")
  tab.focus("F4, step 1")
  for key in ["left", "down", "right", "up", "enter"] { tab.press(key) }
  expect tab.is_focused("G4, step 2")
  expect part_shown(tab) == "123.4..6..5.4.3."
}

test "a part that's made up is heard at once" {
  tab = open_tab("/")
  tab.click("Clear the part")
  tab.click("Make up a part")
  written = part_shown(tab).replace(".", "").size
  expect written > 0 and notes_heard().size == written
}

test "the grid lights the step that's being sung" {
  tab = open_tab("/")
  tab.set_frame_rate(2)
  tab.click("Play")
  wait(1200ms)
  expect tab.attribute(css(".sung[aria-pressed=true]"), "aria-label") == "C5, step 5"
  tab.click(role(:tab, "Otis"))
  expect tab.count(css(".sung")) == 0
}
