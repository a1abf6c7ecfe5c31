import test_tabs { css, open_tab, role, wait }
import ./playing { letters, untouched, verdicts, write }

with test_tabs

test "the first chapter's crossword is drawn, and disagrees with the book" {
  tab = open_tab("/")
  expect letters(tab) == untouched
  expect tab.texts(css(".number")) == ["1", "2", "3", "4", "5", "6"]
  expect tab.texts(css(".verdict")) == ["False", "False", "False"]
  expect tab.texts(css(".note")) == [
    "The grid has two.",
    "The north has one: EWE.",
    "HOB, HAZE, EWE, LID, SOT and DOLT come after BLUES.",
  ]
}

test "the keys undo a change and open the leaves, but not while a word is being typed" {
  tab = open_tab("/")
  write(tab, "2 Down, EWE", "eye")
  tab.click("1 Across, HAZE")
  tab.press("c")
  tab.press("ctrl+z")
  expect tab.count(role(:dialog)) == 0 and letters(tab) == "HAZEOYBLUESIODOLT"
  tab.press("escape")
  tab.press("ctrl+z")
  tab.press("ctrl+z")
  expect letters(tab) == untouched
  tab.press("?")
  expect tab.is_visible("Notes for the Assistant")
  tab.click("Very good")
  tab.press("c")
  expect tab.texts(css("dialog h2")) == ["Contents"]
}

test "Chapter I plays through to its published page as README.md shows" {
  tab = open_tab("/")
  tab.click("3 Across, BLUES")
  for key in ["w", "h", "e", "e", "l"] { tab.press(key) }
  expect tab.count(css(".forecast")) > 0
  tab.press("enter")
  expect verdicts(tab) == "False False True"
  write(tab, "1 Down, HOW", "dew")
  expect verdicts(tab) == "True False True"
  expect tab.is_visible("I never doubted it. One point remains.")
  tab.click("1 Across, DAZE")
  tab.type("Letters or a word", "feta")
  expect tab.is_visible("This would win.")
  tab.press("enter")
  wait(2s)
  expect tab.count(css(".footnotes li")) == 3
  expect tab.is_visible("Three footnotes, just as expected. The publishers are relieved.")
}
