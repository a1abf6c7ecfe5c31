// Steps and questions that several files' page tests share.
import random { Rng }
import test_tabs { BoundingBox, BrowserTab, css, open_blank_tab, wait }
import ./grid { Entry, Grid }
import ./shape { Slot }

// This is spelled apart from the page's own, since players' games would be lost if that changed.
pub const storage_key = "the-book-is-never-wrong"

// The first chapter's letters, before any change.
pub const untouched = "HAZEOWBLUESIODOLT"

// 1 Across in Chapter I, and 8 Across in Chapter V.
pub const top_left = Slot { row: 0, column: 0, direction: :across, length: 4 }
pub const bottom_right = Slot { row: 6, column: 4, direction: :across, length: 3 }

// The letters that are drawn, row by row.
pub fn letters(tab: BrowserTab) -> Text { tab.texts(css(".letter")).join("") }

// A slot as it looks, with any pencilled marks over the printed letters. A square is 60 units wide.
pub fn as_drawn(tab: BrowserTab, slot: Slot) -> Text {
  slot.squares()
    .map(square => {
      corner = "translate({square.column * 60} {square.row * 60})"
      tab.texts(css("[transform=\"{corner}\"] :is(.letter, .pencil)")).last() else ""
    })
    .join("")
}

pub fn verdicts(tab: BrowserTab) -> Text { tab.texts(css(".verdict")).join(" ") }

// The lines of the list of changes, such as "EEL OWL 8 Across".
pub fn listed_changes(tab: BrowserTab) -> List<Text> { tab.texts(css(".ledger .change")) }

pub fn clue_of(grid: Grid, slot: Slot) -> Text {
  "{grid.shape.name_of(slot)}, {grid.word_at(slot)}"
}

// `clue` is a label such as "1 Across, HAZE".
pub fn write(tab: BrowserTab, clue: Str, word: Str) {
  tab.click(clue)
  tab.type("Letters or a word", word)
  tab.press_in("Letters or a word", "enter")
}

// `grid` is the one that the page shows.
pub fn write_change(tab: BrowserTab, grid: Grid, change: Entry) {
  write(tab, clue_of(grid, change.slot), change.word)
}

// These three changes win the first chapter.
pub fn win_first_chapter(tab: BrowserTab) {
  write(tab, "3 Across, BLUES", "wheel")
  write(tab, "1 Down, HOW", "dew")
  write(tab, "1 Across, DAZE", "feta")
}

// What a player may do while the card for the first chapter's HAZE is open, short of choosing a
// word.
pub type Fidget =
  | type_letters
  | choose_subject
  | arrow_down
  | point_at_word
  | point_at_claim
  | click_claim
  | point_away

// Does three of those things at random, and returns them. It touches no claim but the first.
pub fn fidget(tab: BrowserTab, edit rng: Rng) -> List<Fidget> {
  done = rng.sample(Fidget.all, 3)
  for how in done {
    match how {
      :type_letters => tab.type("Letters or a word", "ha")
      :choose_subject => tab.type("Subject", "animals")
      :arrow_down => tab.press_in("Letters or a word", "down")
      :point_at_word => tab.hover(css(".offer", showing: "HARE"))
      :point_at_claim => tab.hover(css(".book li:nth-child(1) button"))
      :click_claim => tab.click(css(".book li:nth-child(1) button"))
      :point_away => tab.hover(css("h1"))
    }
  }

  done
}

// Each claim's forecast, which is "" if it has none.
pub fn forecasts(tab: BrowserTab) -> List<Text> {
  List.filled_by(tab.count(css(".claim")), at => {
    tab.texts(css(".book li:nth-child({at + 1}) .forecast > :not(.sr-only)")).join(": ")
  })
}

pub fn saved(tab: BrowserTab) -> Text? { tab.stored(:local, storage_key) }

// A word's row on the card.
pub fn row(word: Str) -> Text { css(".offer b", text: word) }

// Taps a point in the window, whatever is there.
pub fn tap_at(tab: BrowserTab, x: F64, y: F64) {
  page = tab.bounding_box(css("html"))
  tab.finger_down(css("html"), x - page.x, y - page.y)
  tab.finger_up()
}

// Taps the target, and then the same place again, whatever is there by then.
pub fn tap_twice(tab: BrowserTab, target: Str, pause: Duration = 700ms) {
  box = tab.bounding_box(target)
  (x, y) = (box.x + box.width / 2.0, box.y + box.height / 2.0)
  tap_at(tab, x, y)
  wait(pause)
  tap_at(tab, x, y)
}

pub fn open_phone(address: Str, width: Int = 390, height: Int = 844) -> BrowserTab {
  tab = open_blank_tab()
  tab.add_touch_screen()
  tab.resize(width, height)
  tab.visit(address)
  tab
}

// Whether it's all in a window of this height, and clear of the card.
pub fn is_readable(tab: BrowserTab, box: BoundingBox, height: Int) -> Bool {
  card = tab.bounding_box(css(".index-card"))
  box.y >= -1.0
    and box.y + box.height <= F64(height) + 1.0
    and not BoundingBox { ..box, height: box.height - 1.0 }.overlaps(card)
}
