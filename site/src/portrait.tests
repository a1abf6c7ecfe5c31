import test_tabs { BrowserTab, css, open_tab, wait }
import ./playing { listed_changes, win_first_chapter, write }

with test_tabs

fn heard(tab: BrowserTab) -> Text {
  "{tab.attribute(css(".portrait"), "data-mood") else ""}: {tab.texts(css(".speech p"))[0]}"
}

test "she counts the false claims, and her face follows the last change" {
  tab = open_tab("/")
  expect heard(tab) == "stern: The crossword is mistaken on three points. Kindly see to it."
  write(tab, "2 Down, EWE", "eye")
  expect heard(tab) == "mollified: The evidence is coming round. Two points remain."
  write(tab, "2 Down, EYE", "ewe")
  expect heard(tab) == "appalled: Think of my reputation! Three points remain."
  write(tab, "6 Across, DOLT", "dart")
  expect heard(tab) == "stern: I trust that was leading somewhere. Three points remain."
  win_first_chapter(tab)
  expect heard(tab) == "triumphant: There. Correct in every particular, as it always was."
}

test "a hint names the slot, then the word, and is dropped after a change" {
  tab = open_tab("/")
  tab.click("Ask for a hint")
  expect heard(tab) == "stern: I remember 3 Across quite differently. Ask again if you must."
  tab.click("Ask for a hint")
  expect heard(tab) == "stern: 3 Across was WHEEL. I should have thought that was obvious."
  write(tab, "3 Across, BLUES", "wheel")
  expect heard(tab).ends_with("Two points remain.")
  tab.click("Ask for a hint")
  expect heard(tab).ends_with("Ask again if you must.")
}

test "a player who has strayed is told how far to go back" {
  tab = open_tab("/?part=chapter-8")
  write(tab, "2 Across, RAY", "rib")
  write(tab, "9 Across, YAK", "yes")
  write(tab, "9 Across, YES", "yet")
  tab.click("Ask for a hint")
  expect heard(tab) == "appalled: That is not how I remember it. Undo your last two changes."
}

// Writes the word of each hint until there's none, and returns how many changes then stand.
fn win_by_hints(tab: BrowserTab) -> Int {
  for _ in 0..5 {
    tab.click("Ask for a hint")
    expect heard(tab).starts_with("stern: I remember ")
    tab.click("Ask for a hint")
    words = tab.texts(css(".speech p"))[0].replace(".", "").words().map(word => Text(word))
    write(tab, css(".clue[aria-label^=\"{words[0]} {words[1]},\"]"), words[3])
    if tab.is_visible("Publish") { return listed_changes(tab).size }
  }

  panic("the hints haven't won")
}

test "her own words may be written out of turn, and the hints go on to win in par" {
  set_time_limit(120s)
  opening: List<(Str, Str)> = each(
    [("3 Across, MALT", "bill")].list(),
    [("1 Across, SAW", "cab"), ("7 Across, WREN", "bled")].list(),
  )

  tab = open_tab("/?part=chapter-5")
  for (clue, word) in opening { write(tab, clue, word) }
  expect win_by_hints(tab) == 4
}

test "a player who strays after one of her words keeps that word" {
  set_time_limit(120s)
  tab = open_tab("/?part=chapter-7")
  write(tab, "7 Across, TREE", "reef")
  write(tab, css(`.clue[aria-label^="8 Across,"]`), "ark")
  tab.click("Ask for a hint")
  expect heard(tab) == "appalled: That is not how I remember it. Undo your last change."
  tab.click("Undo")
  expect win_by_hints(tab) <= 5
}

test "after a detour that ends at one of her grids, the hints win with no undoing" {
  set_time_limit(120s)
  tab = open_tab("/?part=chapter-5")
  write(tab, "8 Across, EEL", "owl")
  write(tab, "8 Across, OWL", "eel")
  write(tab, "3 Across, MALT", "bill")
  expect win_by_hints(tab) == 6
  wait(3s)
  expect tab.texts(css(".review")) == ["Six footnotes. The publishers had hoped for four."]
  tab.click("Back to the desk")
  tab.click("Ask for a hint")
  expect heard(tab) == "triumphant: There is nothing to ask. Publish."
}
