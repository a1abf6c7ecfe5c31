// Which word has the pencil, as the player turns from the mouse to the wheel and the keys.
import test_tabs { BrowserTab, css, open_tab, wait }
import ./playing { as_drawn, forecasts, row, write }
import ./shape { Slot }

with test_tabs

// 1 Across in Chapter I, and 8 Across in Chapter V.
const top_left = Slot { row: 0, column: 0, direction: :across, length: 4 }
const bottom_right = Slot { row: 6, column: 4, direction: :across, length: 3 }

fn middle_of(tab: BrowserTab, target: Str) -> F64 {
  box = tab.bounding_box(target)
  box.y + box.height / 2.0
}

// The mouse rests at the middle of the list while the wheel turns.
fn wheel_to(tab: BrowserTab, word: Str) {
  tab.scroll_by(css(".offers"), 0.0, middle_of(tab, row(word)) - middle_of(tab, css(".offers")))
  wait(1s)
}

test "the word that the wheel brings under the mouse is pencilled, forecast and written" {
  set_time_limit(120s)
  tab = open_tab("/")
  tab.resize(1366, 768)
  write(tab, "3 Across, BLUES", "wheel")
  write(tab, "1 Down, HOW", "dew")
  tab.click("1 Across, DAZE")
  wheel_to(tab, "FETA")
  tab.hover(css(".offers"))
  expect tab.is_visible("This would win.")
  wheel_to(tab, "FIRE")
  expect as_drawn(tab, top_left) == "FIRE" and forecasts(tab) == ["", "", ""]
  expect not tab.is_visible("This would win.")
  wheel_to(tab, "FETA")
  expect tab.is_visible("This would win.")
  tab.pointer_down()
  tab.pointer_up()
  wait(3s)
  expect tab.count(css(".footnotes li")) == 3
}

test "a word that the keys reach stays pencilled, though the list scrolls under the mouse" {
  set_time_limit(120s)
  tab = open_tab("/?part=chapter-5")
  tab.resize(1366, 768)
  tab.click("8 Across, EEL")
  tab.hover(row("AIL"))
  rested = middle_of(tab, row("AIL"))
  for _ in 0..=(tab.texts(css(".offer b")).find("ELF") else panic("ELF fits")) { tab.press("down") }
  wait(1s)
  expect middle_of(tab, row("AIL")) < rested and as_drawn(tab, bottom_right) == "ELF"
  tab.press("enter")
  expect tab.texts(css(".ledger .change")) == ["EEL ELF 8 Across"]
}
