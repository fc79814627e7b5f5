import test_tabs { BrowserTab, css, open_tab, role }
import ../helpers/chart { drawn_lane }
import ../helpers/hearing { QuietSpeaker }
import ../helpers/page {
  copy_link, now_shown, open_at_bar, passage_shown, pick, saved_brood, verdict_shown,
}
import ../rules/duckling { Bar, Boost, Crowd, Name }
import ../rules/link
import ../rules/presets { Preset }
import ../sound/speaker { Speaker }

with test_tabs, Speaker = QuietSpeaker {}

// The saved boosts in one bar, from the top lane down.
fn boosts_in(tab: BrowserTab, bar: Bar) -> List<Crowd> {
  saved_brood(tab).ducklings.map(duckling => duckling.boost_in(bar))
}

// The first bars of each lane, from Pip to Moss.
fn lanes(tab: BrowserTab, bars: Int) -> List<Text> {
  Name.all.map(name => drawn_lane(tab, name.name)[..bars])
}

// The toasts, without their buttons.
fn messages(tab: BrowserTab) -> List<Text> {
  tab.texts(css("[data-kind]")).map(toast => toast.replace(" ×", ""))
}

test "a press before playing brings all eight into bar 1" {
  tab = open_tab("/")
  tab.click("Everybody in")
  expect boosts_in(tab, 1) == [1, 1, 2, 3, 1, 1, 1, 4]
  expect lanes(tab, 6).all(lane => lane == "Jsssss") and now_shown(tab) == "Ready 0 in the pond"
  expect messages(tab) == ["Boosted Otis, Mabel, Juno, Fen, Biscuit, Wren and Moss into bar 1."]
  expect verdict_shown(tab)
    == "The music stalls after bar 8. "
      + "The smallest boost is 1 for Wren, in bar 17. It keeps the music going to bar 87."
}

test "E boosts only those that lack something, and moves nothing else" {
  tab = open_at_bar(4)
  before = lanes(tab, 4)
  tab.press("e")
  expect boosts_in(tab, 5) == [0, 0, 0, 0, 0, 1, 1, 3]
  expect lanes(tab, 5).map(lane => lane[4..]).join("") == "ssssJJJJ" and lanes(tab, 4) == before
  expect messages(tab) == ["Boosted Biscuit, Wren and Moss into bar 5."]
  expect now_shown(tab) == "Bar 4 4 in the pond" and tab.is_visible("Play")
  expect tab.texts(css(".lane-name.selected")) == ["Pip"]
}

test "one Undo takes back a whole press, and after Redo it's saved and goes in links" {
  tab = open_at_bar(4)
  tab.press("e")
  pressed = lanes(tab, 40)
  tab.click("Undo")
  expect saved_brood(tab) == Preset.first_light.brood() and tab.is_disabled("Undo")
  tab.click("Redo")
  tab.reload()
  expect lanes(tab, 40) == pressed and boosts_in(tab, 5) == [0, 0, 0, 0, 0, 1, 1, 3]

  friend = open_tab(copy_link(tab), browser: "friend")
  expect lanes(friend, 40) == pressed and boosts_in(friend, 5) == [0, 0, 0, 0, 0, 1, 1, 3]
}

test "its boosts can be taken back one at a time" {
  tab = open_at_bar(4)
  tab.click("Everybody in")
  tab.click(role(:tab, "Moss"))
  tab.click("Take back the boost in bar 5")
  expect lanes(tab, 6)[5..] == ["....Js", "....Js", ".....J"]
}

test "it adds to a boost that fell short" {
  var brood = Preset.first_light.brood()
  brood.boost(Boost { name: :moss, bar: 5, courage: 1 })
  tab = open_at_bar(4, "/#{link.write(brood)}")
  tab.click("Everybody in")
  expect boosts_in(tab, 5) == [0, 0, 0, 0, 0, 1, 1, 3]
  tab.click("Undo")
  expect boosts_in(tab, 5) == [0, 0, 0, 0, 0, 0, 0, 1]
}

test "it's disabled when it would change nothing, and E then adds no step to Undo" {
  tab = open_at_bar(7)
  expect tab.is_disabled("Everybody in")
  tab.press("e")
  expect tab.is_disabled("Undo") and messages(tab).is_empty()

  tab.click("Previous bar")
  tab.click("Everybody in")
  expect boosts_in(tab, 7) == [0, 0, 0, 0, 0, 0, 0, 1] and tab.is_disabled("Everybody in")
  tab.press("e")
  expect messages(tab) == ["Boosted Moss into bar 7."]
  tab.press("ctrl+z")
  expect tab.is_disabled("Undo") and not tab.is_disabled("Everybody in")
}

test "there's no next bar after bar 480, unless it's looped" {
  tab = open_tab("/")
  tab.press_in("Playhead", "end")
  expect now_shown(tab).starts_with("Bar 480 ") and tab.is_disabled("Everybody in")
  tab.press("e")
  expect tab.is_disabled("Undo") and messages(tab).is_empty()

  pick(tab, 479, 480)
  tab.click("Loop")
  tab.click("Everybody in")
  expect boosts_in(tab, 479) == [1, 1, 2, 3, 1, 1, 1, 4]
    and now_shown(tab) == "Bar 480 8 in the pond"
  expect passage_shown(tab) == "479 to 480" and tab.is_checked("Loop")
}

test "a press in the silence after a stall makes it a lull" {
  tab = open_at_bar(39)
  tab.click("Everybody in")
  expect boosts_in(tab, 40) == [1, 1, 2, 3, 1, 1, 1, 4]
  tab.press(".")
  expect now_shown(tab) == "Bar 40 8 in the pond"
  expect verdict_shown(tab)
    == "The music stalls after bar 25, until bar 40. "
      + "The smallest boost is 1 for Wren, in bar 24. It keeps the music going to bar 142."
}

test "a later boost stays where it is" {
  tab = open_tab("/")
  tab.click("Boost Wren by 1")
  for _ in 0..4 { tab.press(".") }
  tab.click("Everybody in")
  expect tab.texts(css(".given")) == ["+1 in bar 5", "+1 in bar 23"]
  expect verdict_shown(tab)
    == "The music stalls after bar 12, until bar 23. "
      + "The smallest boost is 1 for Pip, in bar 20. It keeps the music going to bar 102."
}

test "those that are due to rest stay at home, and the message says so" {
  tab = open_at_bar(14)
  tab.click("Everybody in")
  expect boosts_in(tab, 15) == [1, 0, 1, 0, 0, 0, 0, 0] and tab.is_disabled("Everybody in")
  expect lanes(tab, 15).map(lane => lane[14..]).join("") == "JrJrrJrs"
  expect messages(tab)
    == ["Boosted Pip and Mabel into bar 15. Otis, Juno, Fen and Wren have to rest."]
}

test "it's disabled if all those at home have to rest" {
  tab = open_at_bar(8)
  expect drawn_lane(tab, "pip")[8] == 'r' and tab.is_disabled("Everybody in")
}

test "the message follows the order of the lanes" {
  var brood = Preset.first_light.brood()
  for name in [Name.mabel, Name.wren] { brood.move(name, :pip) }
  tab = open_at_bar(14, "/#{link.write(brood)}")
  tab.press("e")
  expect messages(tab)
    == ["Boosted Mabel and Pip into bar 15. Wren, Otis, Juno and Fen have to rest."]
}
