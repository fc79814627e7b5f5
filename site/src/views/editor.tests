import test_tabs { BrowserTab, css, open_tab, role }
import ../helpers/chart { drawn_lane }
import ../helpers/page { open_brood, verdict_shown }

with test_tabs

fn open_on(name: Str) -> BrowserTab {
  tab = open_tab("/")
  tab.click(role(:tab, name))
  tab
}

fn rule_shown(tab: BrowserTab) -> Text { tab.texts(css(".rule"))[0] }

test "the controls show the selected duckling's rule" {
  tab = open_on("Mabel")
  expect rule_shown(tab)
    == "Jumps once 2 of Pip, Otis and Moss are in the pond. Swims 7 bars, then rests 3."
  expect tab.is_checked("Watches Moss") and not tab.is_checked("Watches Fen")
  expect tab.is_checked("Needs 2 swimmers")
    and tab.is_checked("Swims 7 bars")
    and tab.is_checked("Rests 3 bars")
  tab.click(role(:tab, "Wren"))
  expect rule_shown(tab) == "Jumps once Biscuit is in the pond. Swims 8 bars, then rests 8."
  expect tab.is_checked("Needs 1 swimmer") and not tab.is_checked("Watches Moss")
}

test "a swim and a rest last the bars that are set" {
  tab = open_on("Otis")
  tab.click("Needs 0 swimmers")
  tab.click("Swims 3 bars")
  tab.click("Rests 2 bars")
  expect drawn_lane(tab, "otis") == "Jssrr".repeat(8)
  expect rule_shown(tab) == "Jumps without waiting for anyone. Swims 3 bars, then rests 2."
}

test "needing one swimmer more breaks the chain" {
  tab = open_on("Otis")
  tab.click("Needs 2 swimmers")
  expect drawn_lane(tab, "otis") == ".".repeat(40)
  expect verdict_shown(tab).starts_with("The music stalls after bar 8. The smallest boost is 1 for")
}

test "a duckling never needs more than it watches" {
  tab = open_on("Moss")
  tab.click("Watches Wren")
  expect rule_shown(tab).starts_with("Jumps once Pip, Fen and Biscuit are in the pond.")
  expect tab.is_checked("Needs 3 swimmers") and tab.count("Needs 4 swimmers") == 0
}

test "swapping the only one that's watched leaves the duckling needing one" {
  tab = open_on("Wren")
  tab.click("Watches Biscuit")
  expect tab.is_checked("Needs 0 swimmers")
  tab.click("Watches Pip")
  expect rule_shown(tab).starts_with("Jumps once Pip is in the pond.")
  expect drawn_lane(tab, "wren").starts_with(".Js")
}

test "a brood grows from one egg to eight, each watching the one before" {
  tab = open_tab("/")
  open_brood(tab, "One egg")
  expect tab.is_disabled("Let Pip go")
  for _ in 0..7 { tab.click("Hatch a duckling") }
  expect tab.count("Hatch a duckling") == 0
  expect rule_shown(tab).starts_with("Jumps once Wren is in the pond.")
  expect drawn_lane(tab, "moss").starts_with(".......Jsssrr")
}

test "a duckling that goes is no longer watched" {
  tab = open_on("Biscuit")
  tab.click("Let Biscuit go")
  expect tab.count(css(".lane")) == 7 and tab.count(css(".duckling")) == 7
  expect rule_shown(tab).starts_with("Jumps once Fen is in the pond.")
}

test "a duckling that's hatched takes the name and voice of one that has gone, but not its place" {
  tab = open_on("Mabel")
  tab.click("Let Mabel go")
  tab.click("Hatch a duckling")
  expect tab.texts(css(".lane-name"))[7] == "Mabel"
  expect tab.texts(css(".lane-name.selected")) == ["Mabel"] and tab.value("Sings") == "hum"
  expect rule_shown(tab) == "Jumps once Pip is in the pond. Swims 4 bars, then rests 2."
  tab.click(role(:tab, "Juno"))
  expect rule_shown(tab)
    == "Jumps once Pip, Otis and Biscuit are in the pond. Swims 8 bars, then rests 5."
  expect verdict_shown(tab)
    == "The music stalls after bar 11. The smallest boost is 1 for Wren, in bar 9. It keeps the music going to bar 112."
}
