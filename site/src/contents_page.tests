import test_tabs { css, open_tab, role, wait }
import ./playing { letters, win_first_chapter, write }

with test_tabs

test "each chapter keeps its own changes, and the page reopens at the last one played" {
  tab = open_tab("/")
  write(tab, "2 Down, EWE", "eye")
  tab.click("1 Across, HAZE")
  tab.click("Contents")
  tab.click(css("dialog a", showing: "Dentist"))
  expect tab.count(role(:dialog)) == 0 and tab.count(css(".index-card")) == 0
  expect letters(tab) == "BUDTRMOWNIWTNURSE"
  write(tab, "2 Down, URN", "eel")
  tab.back()
  expect letters(tab) == "HAZEOYBLUESIODOLT"
  expect letters(open_tab("/")) == "BEDTEMOWLIWTNURSE"
}

test "the contents remember the best win, even after starting again" {
  tab = open_tab("/")
  write(tab, "6 Across, DOLT", "dart")
  win_first_chapter(tab)
  tab.click("Contents")
  expect tab.texts(css(".standing"))[..2] == ["4 footnotes", "disputed"]
  tab.click("Close")
  wait(3s)
  tab.click("Back to the desk")
  tab.click("Start again")
  tab.click("Peel them off")
  win_first_chapter(tab)
  write(tab, "6 Across, DOLT", "dart")
  wait(3s)
  tab.click("On to Chapter II")
  write(tab, "2 Down, URN", "eel")
  tab.click("Contents")
  expect tab.texts(css(".standing"))[..3] == ["★ 3 footnotes", "in hand", "disputed"]
}

test "an appendix has an address, which gives everyone the same puzzle" {
  tab = open_tab("/")
  tab.click("Contents")
  tab.click("Open an appendix at random")
  expect tab.texts(css(".book hgroup p"))[0].starts_with("Appendix ")
  expect tab.count(css(".verdict", text: "False")) == 4
  expect letters(open_tab(tab.address(), browser: "friend")) == letters(tab)
}

test "an address that names no part opens the first chapter" {
  expect open_tab("/?part=chapter-99").texts(css(".book h2")) == ["The Tuesday Fragment"]
}

test "an appendix that was opened at random can be found again after playing something else" {
  tab = open_tab("/")
  tab.click("Contents")
  tab.click("Open an appendix at random")
  heading = tab.texts(css(".book hgroup p"))[0]
  tab.click(css(".clues > :first-child > :nth-child(2)"))
  tab.press("down")
  tab.press("enter")
  expect tab.texts(css(".ledger h2")) == ["1 change"]
  left = letters(tab)
  tab.visit("/?part=chapter-1")
  write(tab, "2 Down, EWE", "eye")

  later = open_tab("/")
  later.click("Contents")
  expect later.texts(css(".numeral"))[8..] == [heading]
  expect later.texts(css(".standing"))[8..] == ["in hand"]
  later.click(css("dialog a", showing: heading))
  expect letters(later) == left
}
