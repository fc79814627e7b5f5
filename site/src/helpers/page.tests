// Opens the page, works its controls and reads back what it shows.
import json
import test_tabs { BrowserTab, css, open_blank_tab, open_tab }
import ../rules/brood { Brood }
import ../rules/duckling { Bar, Boost }
import ../rules/link
import ../rules/presets { Preset }

// The numbers in one attribute of each shape that matches, without any percent sign.
pub fn numbers(tab: BrowserTab, shapes: Str, attribute: Str) -> List<F64> {
  List.filled_by(tab.count(css(shapes)), at => {
    text = tab.attribute(css("{shapes}:nth-child({at + 1} of {shapes})"), attribute)
      else panic("no {attribute}")
    text.replace("%", "").to_float() else panic("{text} isn't a number")
  })
}

pub fn now_shown(tab: BrowserTab) -> Text { tab.texts(css(".now"))[0] }

pub fn verdict_shown(tab: BrowserTab) -> Text { tab.texts(css(".verdict p"))[0] }

pub fn passage_shown(tab: BrowserTab) -> Text {
  (first, last) = (tab.value("From bar"), tab.value("To bar"))
  if first.is_empty() and last.is_empty() { "none" } else { "{first} to {last}" }
}

pub fn enter(tab: BrowserTab, field: Str, text: Str) {
  tab.type(field, text)
  tab.press("enter")
}

pub fn pick(tab: BrowserTab, first: Bar, last: Bar) {
  enter(tab, "From bar", "{first}")
  enter(tab, "To bar", "{last}")
}

pub fn open_brood(tab: BrowserTab, label: Str) {
  tab.click("Broods")
  tab.click(label)
}

// First light, with a boost of 1 for Wren in this bar.
pub fn open_with_wren_in(bar: Bar) -> BrowserTab {
  var brood = Preset.first_light.brood()
  brood.boost(Boost { name: :wren, bar, courage: 1 })
  open_linked(brood)
}

pub fn saved_brood(tab: BrowserTab) -> Brood {
  json.try_decode<Brood>(tab.stored(:local, "brood") else "") else panic("no brood is saved")
}

pub fn open_linked(brood: Brood, browser: Str = "tab") -> BrowserTab {
  open_tab("/#{link.write(brood)}", browser: browser)
}

pub fn open_at_bar(bar: Int, address: Str = "/") -> BrowserTab {
  tab = open_tab(address)
  for _ in 0..bar { tab.press(".") }
  tab
}

pub fn open_on_phone(width: Int, height: Int) -> BrowserTab {
  tab = open_blank_tab()
  tab.add_touch_screen()
  tab.resize(width, height)
  tab.visit("/")
  tab
}

// Presses "Copy a link", and gives the address that a test can open.
pub fn copy_link(tab: BrowserTab) -> Text {
  tab.click("Copy a link")
  copied = tab.copied() else panic("nothing was copied")
  expect copied.starts_with("http")
  "/#{copied.cut('#').1 else ""}"
}

// A link to Round the pond, which somebody else has copied.
pub fn link_to_the_round() -> Text {
  tab = open_tab("/", browser: "sender")
  open_brood(tab, "Round the pond")
  address = copy_link(tab)
  expect tab.is_visible("Copied a link to this brood.")
  address
}
