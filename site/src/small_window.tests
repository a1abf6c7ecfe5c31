// The card in windows as small as zooming, or a phone's split screen, can make them.
import test_tabs { BrowserTab, css, open_tab, wait }
import ./playing { open_phone, row, tap_twice }

with test_tabs

// Whether all of it can be seen, within both the window and the box that scrolls it.
fn is_in_view(tab: BrowserTab, target: Str, within: Str, height: Int) -> Bool {
  (box, frame) = (tab.bounding_box(target), tab.bounding_box(within))
  box.y >= max(frame.y, 0.0) - 1.0
    and box.y + box.height <= min(frame.y + frame.height, F64(height)) + 1.0
}

fn is_word_in_view(tab: BrowserTab, word: Str, height: Int) -> Bool {
  is_in_view(tab, row(word), css(".offers"), height)
}

fn changes(tab: BrowserTab) -> List<Text> { tab.texts(css(".ledger .change")) }

test "in a short, narrow window, the wheel and the keys each reach a word, and write it" {
  set_time_limit(120s)
  (width, height) = each((480, 240), (320, 220))
  tab = open_tab("/?part=chapter-5")
  tab.resize(width, height)
  tab.click("8 Across, EEL")
  expect is_word_in_view(tab, "ADD", height)
  for _ in 0..30 {
    if not is_word_in_view(tab, "OWL", height) { tab.scroll_by(css(".offers"), 0.0, 80.0) }
  }

  expect is_word_in_view(tab, "OWL", height)
  tab.click(row("OWL"))
  expect changes(tab) == ["EEL OWL 8 Across"]
  tab.click("Undo")
  tab.click("8 Across, EEL")
  for _ in 0..=(tab.texts(css(".offer b")).find("OWL") else panic("OWL fits")) { tab.press("down") }
  expect is_word_in_view(tab, "OWL", height)
  tab.press("enter")
  expect changes(tab) == ["EEL OWL 8 Across"]
}

test "on a phone's split screen, swiping reaches a word, and two taps write it" {
  set_time_limit(120s)
  (width, height) = each((360, 330), (540, 320))
  tab = open_phone("/?part=chapter-5", width: width, height: height)
  tab.tap("8 Across, EEL")
  expect is_word_in_view(tab, "ADD", height)
  for _ in 0..40 {
    if is_word_in_view(tab, "OWL", height) { break }
    tab.finger_down(css(".offers"), 100.0, 90.0)
    tab.finger_move(css(".offers"), 100.0, 0.0)
    tab.finger_up()
  }

  tap_twice(tab, "OWL")
  expect changes(tab) == ["EEL OWL 8 Across"]
}
