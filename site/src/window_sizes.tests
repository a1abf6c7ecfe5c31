// The desk in windows of many sizes, down to what zooming or a phone's split screen can make.
import test_tabs { BrowserTab, css, open_tab, role, wait }
import ./playing { listed_changes, open_phone, row, tap_twice }

with test_tabs

test "on a phone nothing overflows, and the card leaves the grid in view" {
  set_time_limit(120s)
  tab = open_tab("/?part=chapter-8")
  tab.resize(360, 740)
  expect not tab.overflows_horizontally(css("html"))
  tab.click("9 Across, YAK")
  wait(1s)
  (board, card) = (tab.bounding_box(css(".board")), tab.bounding_box(css(".index-card")))
  expect board.y >= 0.0 and board.y + board.height <= card.y + 1.0
  expect card.x >= 0.0 and card.x + card.width <= 360.0
}

test "on a phone that's held sideways, the card doesn't cover the word being changed" {
  set_time_limit(120s)
  tab = open_tab("/")
  tab.resize(740, 360)
  tab.click("6 Across, DOLT")
  wait(1s)
  card = tab.bounding_box(css(".index-card"))
  expect not tab.bounding_boxes(css(".selected .paper")).any(square => square.overlaps(card))
}

test "on a phone's whole screen or a larger one, the grid and three words are in view" {
  set_time_limit(120s)
  (width, height) = each(
    (320, 568),
    (568, 320),
    (640, 360),
    (844, 390),
    (800, 500),
    (768, 1024),
    (990, 600),
    (1280, 720),
  )

  tab = open_tab("/?part=chapter-8")
  tab.resize(width, height)
  tab.click("9 Across, YAK")
  wait(1s)
  (grid, card) = (tab.bounding_box(css(".ground")), tab.bounding_box(css(".index-card")))
  third = tab.bounding_boxes(css(".offer"))[2]
  expect grid.y >= 0.0 and grid.y + grid.height <= F64(height) and not grid.overlaps(card)
  expect third.y + third.height <= min(card.y + card.height, F64(height))
  expect not tab.overflows_horizontally(css("html"))
}

// Whether all of it can be seen, within both the window and the box that scrolls it.
fn is_in_view(tab: BrowserTab, target: Str, within: Str, height: Int) -> Bool {
  (box, frame) = (tab.bounding_box(target), tab.bounding_box(within))
  box.y >= max(frame.y, 0.0) - 1.0
    and box.y + box.height <= min(frame.y + frame.height, F64(height)) + 1.0
}

fn is_word_in_view(tab: BrowserTab, word: Str, height: Int) -> Bool {
  is_in_view(tab, row(word), css(".offers"), height)
}

test "in a short, narrow window, the wheel and the keys each reach a word, and write it" {
  set_time_limit(120s)
  (width, height) = each((480, 240), (320, 220))
  tab = open_tab("/?part=chapter-5")
  tab.resize(width, height)
  tab.click("8 Across, EEL")
  expect is_word_in_view(tab, "ADD", height)
  for _ in 0..30 {
    if not is_word_in_view(tab, "OWL", height) { tab.scroll_by(css(".offers"), 0.0, 80.0) }
  }

  expect is_word_in_view(tab, "OWL", height)
  tab.click(row("OWL"))
  expect listed_changes(tab) == ["EEL OWL 8 Across"]
  tab.click("Undo")
  tab.click("8 Across, EEL")
  for _ in 0..=(tab.texts(css(".offer b")).find("OWL") else panic("OWL fits")) { tab.press("down") }
  expect is_word_in_view(tab, "OWL", height)
  tab.press("enter")
  expect listed_changes(tab) == ["EEL OWL 8 Across"]
}

test "on a phone's split screen, swiping reaches a word, and two taps write it" {
  set_time_limit(120s)
  (width, height) = each((360, 330), (540, 320))
  tab = open_phone("/?part=chapter-5", width: width, height: height)
  tab.tap("8 Across, EEL")
  expect is_word_in_view(tab, "ADD", height)
  for _ in 0..40 {
    if is_word_in_view(tab, "OWL", height) { break }
    tab.finger_down(css(".offers"), 100.0, 90.0)
    tab.finger_move(css(".offers"), 100.0, 0.0)
    tab.finger_up()
  }

  tap_twice(tab, row("OWL"))
  expect listed_changes(tab) == ["EEL OWL 8 Across"]
}

// The smallest window, and those on either side of where the card changes its place or its spacing.
const corners: List<(Int, Int)> = [
  (320, 220), (320, 500), (320, 561), (543, 220), (544, 220), (544, 320), (544, 545), (992, 220),
]

// The card's heading and close button are in view, and so is the whole row of the word that the
// keys have reached.
pub fn expect_usable(tab: BrowserTab, height: Int) {
  for part in [css(".index-card h2"), "Put the card away"] {
    expect is_in_view(tab, part, css(".index-card"), height)
  }

  expect is_in_view(tab, css(`[aria-selected="true"]`), css(".offers"), height)
}

test "at every size down to 320 by 220, the card shows a word, the longest refusal and its button" {
  set_time_limit(120s)
  (width, height) = corners[each(0..corners.size)]

  // A touch screen has the larger controls.
  tab = open_phone("/?part=chapter-5", width: width, height: height)
  tab.tap("5 Across, POACHER")
  tab.type("Letters or a word", "brother")
  tab.press("enter")
  expect is_in_view(tab, "Make room", css(".index-card"), height)
  tab.tap("Make room")
  tab.press_in("Letters or a word", "down")
  expect_usable(tab, height)
  tab.tap("Put the card away")

  tab.tap("5 Across, POACHER")
  tab.type("Letters or a word", "bellows")
  tab.press("enter")
  expect tab.texts(role(:alert))[0].split(',').list().size == 3
  expect is_in_view(tab, role(:alert), css(".index-card"), height)
  expect_usable(tab, height)
}
