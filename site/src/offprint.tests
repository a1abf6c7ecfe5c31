import test_tabs { css, open_tab, wait }
import ./playing { letters, verdicts, win_first_chapter, write }

with test_tabs

test "winning publishes a page with the final grid, and a footnote for every change" {
  tab = open_tab("/")
  win_first_chapter(tab)
  expect verdicts(tab) == "True True True" and tab.count(css(".offprint")) == 0
  wait(3s)
  expect letters(tab) == "FETAEWWHEELIODOLT"
  expect tab.texts(css(".footnotes li")) == [
    "At 3 Across, for BLUES read WHEEL. What we took for the blues was the plumbing. It follows that HOB has always been HOW, LID has always been HID and SOT has always been LOT.",
    "At 1 Down, for HOW read DEW. The forecast did say dew. It follows that HAZE has always been DAZE.",
    "At 1 Across, for DAZE read FETA. Traces of feta were found on the back. It follows that DEW has always been FEW and EWE has always been AWE.",
  ]
  expect tab.texts(css(".prose sup")) == ["1", "2", "3"]
  expect tab.has_text(css(".prose"), "There were exactly four Es.2 No animal stood in the north.3")
  expect tab.texts(css(".review"))
    == ["Three footnotes, just as expected. The publishers are relieved."]
  expect tab.is_focused(css(".offprint"))
}

test "the page has the player's own grid and marks, and not the historian's" {
  tab = open_tab("/")
  write(tab, "6 Across, DOLT", "dart")
  win_first_chapter(tab)
  wait(3s)
  expect letters(tab) == "FETAEWWHEELIODART" and tab.count(css(".offprint")) == 1
  expect tab.texts(css(".prose sup")) == ["1", "2", "3", "4"]
  expect tab.has_text(css(".prose"), "There were exactly four Es.3 No animal stood in the north.4")
}

test "a change that was undone gets no footnote, but one that was overwritten does" {
  tab = open_tab("/")
  write(tab, "2 Down, EWE", "eye")
  tab.click("Undo")
  write(tab, "6 Across, DOLT", "dart")
  write(tab, "6 Across, DART", "dolt")
  win_first_chapter(tab)
  wait(3s)
  expect tab.count(css(".footnotes li")) == 5
  expect tab.texts(css(".review")) == ["Five footnotes. The publishers had hoped for three."]
}

test "undoing the winning change in time stops the press" {
  tab = open_tab("/")
  win_first_chapter(tab)
  tab.click("Undo")
  wait(3s)
  expect tab.count(css(".offprint")) == 0 and verdicts(tab) == "True False True"
}

test "the player can go back to the desk, and stays there until they publish again" {
  tab = open_tab("/")
  win_first_chapter(tab)
  tab.click("Publish")
  tab.click("Back to the desk")
  wait(3s)
  expect verdicts(tab) == "True True True"
  tab.click("Publish")
  tab.reload()
  expect tab.count(css(".footnotes li")) == 3
}

test "the published page is withdrawn as soon as a claim is false again, whoever undid the change" {
  (tab, other) = (open_tab("/"), open_tab("/"))
  win_first_chapter(tab)
  tab.click("Publish")
  expect tab.count(css(".offprint")) == 1 and other.count(css(".offprint")) == 1
  other.click("Back to the desk")
  other.click("Undo")
  expect tab.count(css(".offprint")) == 0 and verdicts(tab) == "True False True"
  expect not tab.is_visible("Publish")
}

test "a win in one chapter publishes no other" {
  tab = open_tab("/")
  win_first_chapter(tab)
  tab.click("Contents")
  tab.click(css("dialog a", showing: "Dentist"))
  wait(3s)
  expect tab.count(css(".offprint")) == 0 and tab.count(css(".verdict")) == 5
}

test "a player who moves on before the press has run isn't scrolled away from the next puzzle" {
  set_time_limit(120s)
  tab = open_tab("/")
  tab.resize(360, 640)
  win_first_chapter(tab)
  tab.click("Contents")
  tab.click(css("dialog a", showing: "Dentist"))
  tab.click("2 Down, URN")
  wait(1s)
  top = tab.bounding_box(css("#masthead")).y
  wait(3s)
  expect top < 0.0 and tab.bounding_box(css("#masthead")).y == top
}

test "beating par is remarked on" {
  expect review(2, 4) == "Two footnotes, where four were expected. The publishers are astonished."
}

test "a player who publishes at once isn't pulled back to the top when the press would have run" {
  tab = open_tab("/")
  win_first_chapter(tab)
  tab.click("Publish")
  tab.focus("On to Chapter II")
  wait(3s)
  expect tab.is_focused("On to Chapter II")
}

test "however the wait before publishing is cut short, nothing moves afterward" {
  set_time_limit(120s)
  (first, second) = each(
    ("Publish", "Print"),
    ("Publish", "Back to the desk"),
    ("Publish", "On to Chapter II"),
    ("Undo", "Ask for a hint"),
    ("Start again", "Peel them off"),
  )

  tab = open_tab("/")
  win_first_chapter(tab)
  tab.click(first)
  tab.press_in(second, "enter")
  tab.focus("Contents")
  shown = tab.screen()
  wait(3s)
  expect tab.is_focused("Contents") and tab.screen() == shown
}
