import test_tabs { css, open_tab }
import ./helpers/hearing { QuietSpeaker }
import ./helpers/page { open_on_phone, pick, verdict_shown }
import ./rules/brood { Brood }
import ./rules/duckling { Duckling, Name }
import ./rules/link

with test_tabs, Speaker = QuietSpeaker {}

test "the page opens on a brood of eight" {
  tab = open_tab("/")
  expect tab.count(css(".lane")) == 8
}

test "the page fits a small phone" {
  set_time_limit(120s)
  tab = open_on_phone(360, 740)
  expect not tab.overflows_horizontally(css("main"))
  for _ in 0..12 { tab.click("Next bar") }
  expect not tab.overflows_horizontally(css("html"))
}

test "the song and its verdict fit a laptop's window" {
  set_time_limit(120s)
  tab = open_tab("/")
  tab.resize(1280, 800)
  verdict = tab.bounding_box(css(".verdict"))
  expect verdict.y + verdict.height <= 800.0
}

// Moss swims alone, so the verdict names all seven others.
fn seven_left_waiting() -> Brood {
  ducklings = Name.all.map(name => Duckling {
    name,
    watches: copy Name.all,
    needs: if name == :moss { 0 } else { 2 },
  })

  Brood(ducklings, :morning, 112)
}

test "at 1366 by 800, the suggestion and its button are in view, even with a long verdict" {
  set_time_limit(120s)
  tab = open_tab(each("/", "/#{link.write(seven_left_waiting())}"))
  tab.resize(1366, 800)
  pick(tab, 101, 480)
  tab.click("Loop")
  expect verdict_shown(tab).contains("The smallest boost is")
  expect tab.bounding_box(css("h1")).y >= 0.0
  for part in [".verdict p", "button.boost"] {
    box = tab.bounding_box(css(part))
    expect box.y + box.height <= 800.0
  }
}

test "on a phone 390 wide, the strip and the passage's controls are all on the screen" {
  set_time_limit(120s)
  tab = open_on_phone(390, 800)
  pick(tab, 470, 480)
  tab.tap("Loop")
  expect tab.is_checked("Loop") and not tab.overflows_horizontally(css("html"))
  for control in ["Playhead", "From bar", "To bar", "Clear the passage", "Loop"] {
    box = tab.bounding_box(control)
    expect box.x >= 0.0 and box.x + box.width <= 390.0
  }

  expect not tab.overflows_horizontally("From bar")
}

test "at 1366 by 800, Everybody in is in the playback's row, and its message covers no suggestion" {
  set_time_limit(120s)
  tab = open_tab("/")
  tab.resize(1366, 800)
  tab.click("Everybody in")
  tab.press_in("Playhead", "end")
  (play, verdict) = (tab.bounding_box("Play"), tab.bounding_box(css(".verdict")))
  for control in ["Everybody in", "Tempo"] {
    expect tab.bounding_box(control).y < play.y + play.height
  }

  expect verdict.y + verdict.height <= 800.0
  expect tab.bounding_box(css("[data-kind]")).x >= verdict.x + verdict.width
}

test "on a phone 390 wide, Everybody in and its message are all on the screen" {
  set_time_limit(120s)
  tab = open_on_phone(390, 800)
  tab.tap("Everybody in")
  expect not tab.overflows_horizontally(css("html"))
  for part in [".everybody", ".now", "[data-kind]"] {
    box = tab.bounding_box(css(part))
    expect box.x >= 0.0 and box.x + box.width <= 390.0 and not tab.overflows_horizontally(css(part))
  }
}

test "the keys still work once a press has disabled the button that has the focus" {
  set_time_limit(120s)
  tab = open_tab("/")
  expect tab.bounding_box("Everybody in").width > 0.0  // This takes the test to a real browser.
  tab.press_in("Everybody in", "enter")
  expect tab.is_disabled("Everybody in")
  tab.press("ctrl+z")
  expect not tab.is_disabled("Everybody in")
}

test "no run of clicks and keys breaks the page" {
  set_time_limit(240s)
  tab = open_tab("/")
  tab.set_frame_rate(2)
  tab.run_random_steps(80)
}
