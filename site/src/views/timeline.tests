import test_tabs { css, open_tab }
import ../helpers { bars_across, drawn_lane, numbers }

with test_tabs

test "a lane shows each jump, swim and rest in its own bars" {
  tab = open_tab("/")
  expect drawn_lane(tab, "pip") == "Jsssssssrrrrrr.Jsssssssrrrrrr..........."
  expect drawn_lane(tab, "biscuit") == ".....JsssssrrrJsssssrrr................."
  expect drawn_lane(tab, "moss") == ".......Jsssssssrrrrrr..................."
}

test "the chart stacks a block for each swimmer" {
  tab = open_tab("/")
  heights = List.filled_by(27, at => "{tab.count(css(".wave[data-bar='{at + 1}'] rect"))}")
  expect heights.join("") == "123456786542222246665542100"
  expect bars_across(tab, ".wave[data-bar='14'] rect", "x") == [13.06, 13.06]
}

test "lines run to a jump from the swimmers that dared it" {
  tab = open_tab("/")

  // Pip's first jump is a boost's doing. Biscuit, in the sixth lane, dares the second.
  expect bars_across(tab, ".dares.selected line", "x1") == [14.5]
  expect bars_across(tab, ".dares.selected line", "x2") == [15.5]
  expect numbers(tab, ".dares.selected line", "y1") == [66.0 + 24.0 * 5.5]
  expect numbers(tab, ".dares.selected line", "y2") == [66.0 + 24.0 * 0.5]
}

test "a swim that began out of view is drawn without a jump" {
  tab = open_tab("/")
  expect tab.is_disabled("Earlier bars")
  tab.click("Later bars")
  expect tab.texts(css(".bar-number"))[..2] == ["21", "25"]
  expect drawn_lane(tab, "pip") == "sssrrrrrr..............................."
}

test "a narrow window shows fewer bars" {
  tab = open_tab("/")
  tab.resize(390, 800)
  expect tab.texts(css(".bar-number")) == ["1", "5", "9", "13"]
}
