import test_tabs { css, open_tab }
import ../helpers/chart { bars_across, drawn_lane }
import ../helpers/page { numbers }

with test_tabs

test "a lane shows each jump, swim and rest in its own bars" {
  tab = open_tab("/")
  expect drawn_lane(tab, "pip") == "Jsssssssrrrrrr.Jsssssssrrrrrr..........."
  expect drawn_lane(tab, "biscuit") == ".....JsssssrrrJsssssrrr................."
  expect drawn_lane(tab, "moss") == ".......Jsssssssrrrrrr..................."
}

test "lines run to a jump from the swimmers that dared it" {
  tab = open_tab("/")

  // Pip's first jump is a boost's doing. Biscuit, in the sixth lane, dares the second.
  expect bars_across(tab, ".dares.selected line", "x1") == [14.5]
  expect bars_across(tab, ".dares.selected line", "x2") == [15.5]
  expect numbers(tab, ".dares.selected line", "y1") == [66.0 + 24.0 * 5.5]
  expect numbers(tab, ".dares.selected line", "y2") == [66.0 + 24.0 * 0.5]
}

test "a swim that began out of view is drawn without a jump" {
  tab = open_tab("/")
  expect tab.is_disabled("Earlier bars")
  tab.click("Later bars")
  expect tab.texts(css(".bar-number"))[..2] == ["21", "25"]
  expect drawn_lane(tab, "pip") == "sssrrrrrr..............................."
}

test "a boost that has become too small is drawn faintly" {
  tab = open_tab("/")
  tab.click("Needs 2 swimmers")
  expect tab.texts(css(".badge-idle")) == ["+1"] and tab.count(css(".badge-given")) == 0
}

test "a duckling that needs nobody isn't drawn as dared" {
  tab = open_tab("/")
  tab.click("Needs 0 swimmers")
  tab.click("Rests 1 bar")

  // Pip jumps again in bar 10, when Fen and Biscuit are both in the pond.
  expect tab.count(css(".lane.selected .jump")) == 5 and tab.count(css(".dares.selected line")) == 0
}
