import test_tabs { BrowserTab, css, open_tab, role }
import ./playing { letters, listed_changes, row, untouched, write }

with test_tabs

// What the card says above its list, with any button that's there.
fn notices(tab: BrowserTab) -> List<Text> {
  tab.texts(css(".notices :is(p, button)")).filter(text => not text.is_empty())
}

test "a refusal gives way while a word that would win is pencilled, and then comes back" {
  tab = open_tab("/")
  write(tab, "3 Across, BLUES", "wheel")
  write(tab, "1 Down, HOW", "dew")
  expect tab.texts(css(".speech p")) == ["I never doubted it. One point remains."]
  tab.click("1 Across, DAZE")
  tab.type("Letters or a word", "fe")
  tab.click(row("FERN"))
  expect notices(tab) == ["FERN would spoil EWE at 2 Down."]
  tab.hover(row("FETA"))
  expect notices(tab) == ["3 words fit.", "This would win."]
  tab.hover(row("FERN"))
  expect notices(tab) == ["FERN would spoil EWE at 2 Down."]
}

test "a refusal takes the tally's place until the letters are changed" {
  tab = open_tab("/?part=chapter-5")
  tab.click("8 Across, EEL")
  tab.type("Letters or a word", "zzz")
  expect notices(tab) == ["No other listed word of this length matches."]
  tab.press("enter")
  expect notices(tab) == ["ZZZ isn’t in the word list."]
  tab.type("Letters or a word", "owl")
  expect notices(tab) == ["1 word fits."]
  tab.press("enter")
  expect listed_changes(tab) == ["EEL OWL 8 Across"]
}

test "a word that would spoil a crossing is refused, with the reason" {
  tab = open_tab("/")
  write(tab, "1 Across, HAZE", "hill")
  expect tab.texts(role(:alert)) == ["HILL would spoil EWE at 2 Down."]
  expect tab.count(css(".spoiled")) == 1 and letters(tab) == untouched
  tab.type("Letters or a word", "h")
  expect tab.count(role(:alert)) == 0
}

test "anything but another listed word of the right length is refused, with the reason" {
  (typed, reason) = each(
    ("hzze", "HZZE isn’t in the word list."),
    ("haze", "HAZE is there already."),
    ("hazes", "1 Across needs four letters."),
    ("café", "Only the letters A to Z can go in a square."),
  )

  tab = open_tab("/")
  write(tab, "1 Across, HAZE", typed)
  expect tab.texts(role(:alert)) == [reason] and letters(tab) == untouched
}

test "a refusal goes when the crossing that caused it is undone" {
  tab = open_tab("/")
  write(tab, "2 Down, EWE", "eye")
  write(tab, "1 Across, HAZE", "halo")
  expect tab.texts(role(:alert)) == ["HALO would spoil EYE at 2 Down."]
  tab.press_in("Ask for a hint", "ctrl+z")
  expect tab.texts(css(".tally")) == ["1 word fits."] and tab.count(role(:alert)) == 0
}

test "the card says when nothing fits or is within reach" {
  tab = open_tab("/?part=appendix-1")
  tab.click(css(".clue", showing: "OSTRICH"))
  expect tab.texts(css(".tally")) == ["No other word fits here, or is within reach."]
  expect tab.count(css(".offer")) == 0
}

test "a blocked word that's clicked is still under the mouse once it's been refused" {
  set_time_limit(120s)
  word = each("FEATHER", "BROTHER")
  tab = open_tab("/?part=chapter-5")
  tab.click("5 Across, POACHER")
  place = tab.bounding_box(row(word))
  tab.click(row(word))
  expect tab.has_text(role(:alert), word) and tab.bounding_box(row(word)) == place
}
