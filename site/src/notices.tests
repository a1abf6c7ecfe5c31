import test_tabs { BrowserTab, css, open_tab }
import ./playing { listed_changes, row, write }

with test_tabs

// What the card says above its list, with any button that's there.
fn notices(tab: BrowserTab) -> List<Text> {
  tab.texts(css(".notices :is(p, button)")).filter(text => not text.is_empty())
}

test "a refusal gives way while a word that would win is pencilled, and then comes back" {
  tab = open_tab("/")
  write(tab, "3 Across, BLUES", "wheel")
  write(tab, "1 Down, HOW", "dew")
  expect tab.texts(css(".speech p")) == ["I never doubted it. One point remains."]
  tab.click("1 Across, DAZE")
  tab.type("Letters or a word", "fe")
  tab.click(row("FERN"))
  expect notices(tab) == ["FERN would spoil EWE at 2 Down."]
  tab.hover(row("FETA"))
  expect notices(tab) == ["3 words fit.", "This would win."]
  tab.hover(row("FERN"))
  expect notices(tab) == ["FERN would spoil EWE at 2 Down."]
}

test "a refusal takes the tally's place until the letters are changed" {
  tab = open_tab("/?part=chapter-5")
  tab.click("8 Across, EEL")
  tab.type("Letters or a word", "zzz")
  expect notices(tab) == ["No other listed word of this length matches."]
  tab.press("enter")
  expect notices(tab) == ["ZZZ isn’t in the word list."]
  tab.type("Letters or a word", "owl")
  expect notices(tab) == ["1 word fits."]
  tab.press("enter")
  expect listed_changes(tab) == ["EEL OWL 8 Across"]
}
