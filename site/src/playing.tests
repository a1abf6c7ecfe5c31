// Steps and questions that several files' page tests share.
import test_tabs { BrowserTab, css }

// The letters that are drawn, row by row.
pub fn letters(tab: BrowserTab) -> Text { tab.texts(css(".letter")).join("") }

pub fn verdicts(tab: BrowserTab) -> Text { tab.texts(css(".verdict")).join(" ") }

// `clue` is a label such as "1 Across, HAZE".
pub fn write(tab: BrowserTab, clue: Str, word: Str) {
  tab.click(clue)
  tab.type("Letters or a word", word)
  tab.press_in("Letters or a word", "enter")
}

// These three changes win the first chapter.
pub fn win_first_chapter(tab: BrowserTab) {
  write(tab, "3 Across, BLUES", "wheel")
  write(tab, "1 Down, HOW", "dew")
  write(tab, "1 Across, DAZE", "feta")
}
