import test_tabs { BrowserTab, css, open_tab, wait }
import ./playing { letters, row, verdicts, write }
import ./window_sizes { expect_usable }

with test_tabs

fn headings(tab: BrowserTab) -> List<Text> {
  tab.texts(css(".divider")).map(text => text.lower_ascii())
}

test "a word is pasted in, alters its crossings, and turns the claims" {
  tab = open_tab("/")
  write(tab, "3 Across, BLUES", "wheel")
  expect letters(tab) == "HAZEOWWHEELIODOLT"
  expect tab.texts(css(".slip")).join("") == "WHEL"
  expect tab.texts(css(".clue b")) == ["HAZE", "WHEEL", "DOLT", "HOW", "EWE", "HID", "LOT"]
  expect verdicts(tab) == "False False True"
  expect tab.texts(css(".note"))[0] == "The grid has three."
  expect tab.is_focused("3 Across, WHEEL") and tab.count(css(".index-card")) == 0
}

test "a square chooses its word, and a second press the word that crosses there" {
  tab = open_tab("/")
  tab.click(css(`[data-square="0,3"]`))
  expect tab.texts(css(".index-card h2")) == ["1 Across: instead of HAZE"]
  expect tab.texts(css(".selected .letter")).join("") == "HAZE"
  tab.click(css(`[data-square="0,3"]`))
  expect tab.texts(css(".selected .letter")).join("") == "EWE"
  tab.click(css(`[data-square="1,3"]`))
  expect tab.texts(css(".index-card h2")) == ["2 Down: instead of EWE"]
}

test "the list can be narrowed by subject, and a word picked from it" {
  tab = open_tab("/")
  tab.click("2 Down, EWE")
  tab.type("Subject", "body parts")
  expect tab.texts(css(".tally")) == ["1 word fits."]
  expect tab.texts(css(".offer:not(.blocked) b")) == ["EYE"]
  expect headings(tab) == ["within reach", "blocked, for now"]
  tab.click(css(".offer:not(.blocked)"))
  expect letters(tab) == "HAZEOYBLUESIODOLT"
}

test "a half-typed search doesn't follow the player to another slot" {
  tab = open_tab("/")
  tab.click("1 Across, HAZE")
  tab.type("Letters or a word", "ho")
  tab.click("2 Down, EWE")
  expect tab.value("Letters or a word") == "" and tab.count(css(".pencil")) == 0
  expect tab.is_focused("Letters or a word")
}

test "each word is shown with its own tags, in the clues and on the card" {
  tab = open_tab("/")
  tab.click("1 Across, HAZE")
  tab.type("Letters or a word", "hake")
  expect tab.texts(css(".offer .tag")) == ["animal", "refreshment"]
  tab.press("enter")
  expect tab.texts(css(".clue .tag")).join(", ")
    == "animal, refreshment, musical term, person, household object, animal, household object, person"
}

// Tries a word at 1 Across, where it's refused, and leaves the pointer on it.
fn be_refused(tab: BrowserTab, word: Str) {
  write(tab, "1 Across, HAZE", word)
  tab.hover(css(".offer"))
}

fn card_and_pencil(tab: BrowserTab) -> List<Text> {
  tab.texts(css(".index-card, .pencil")) + ["{tab.count(css(".spoiled"))} spoiled"]
}

test "a card that was open while the grid changed reads the same as one opened afterward" {
  set_time_limit(120s)
  word = each("hazy", "damp", "zero")
  (clue, crossing) = each(("2 Down, EWE", "eye"), ("3 Across, BLUES", "wheel"))
  (early, late) = (open_tab("/"), open_tab("/"))
  be_refused(early, word)
  write(late, clue, crossing)
  be_refused(late, word)
  expect card_and_pencil(early) == card_and_pencil(late)
}

test "where nothing fits, the words within reach are listed with the slots to alter" {
  tab = open_tab("/?part=chapter-5")
  tab.click("5 Across, POACHER")
  expect tab.texts(css(".tally")) == ["No word fits yet."] and headings(tab) == ["within reach"]
  expect tab.texts(css(".offer b"))
    == ["FEATHER", "HEATHER", "LEATHER", "TEACHER", "WEATHER", "BROTHER"]
  expect tab.texts(css(".offer small"))
    == List<Text>.filled(5, "alter 1 Down") + ["alter 1 Down and 4 Down"]
  tab.hover(row("BROTHER"))
  expect tab.count(css(".spoiled")) == 2 and tab.count(css(".forecast")) == 0
  tab.type("Letters or a word", "butcher")
  expect tab.texts(css(".tally")) == ["None of these fits, or is within reach."]
  expect headings(tab) == ["blocked, for now"]
}

test "the last of over a thousand words within reach can be got to, by keys or by scrolling" {
  set_time_limit(120s)
  by_keys = each(true, false)
  tab = open_tab("/?part=appendix-2")
  tab.click(css(".clue", showing: "YARD"))
  expect tab.count(css(".offer")) < 100
  if by_keys {
    tab.press("up")
    tab.press("up")
  } else {
    for _ in 0..3 { tab.scroll_by(css(".offers"), 0.0, 50000.0) }
  }

  wait(1s)
  expect tab.bounding_box(row("WREN")).overlaps(tab.bounding_box(css(".offers")))
}

test "the word that Enter would write is scrolled into view, after a search or a key" {
  set_time_limit(120s)
  (address, word) = each(("/", "HAZE"), ("/", "HOB"), ("/?part=appendix-2", "YARD"))
  tab = open_tab(address)
  tab.click(css(".clue", showing: word))
  tab.scroll_by(css(".offers"), 0.0, 8000.0)
  for key in ["e", "up", "down"] {
    tab.press(key)
    wait(1s)
    expect tab.bounding_box(css(`[aria-selected="true"]`))
      .overlaps(tab.bounding_box(css(".offers")))
  }
}

test "the first arrow brings the word that it pencils into view, like any other" {
  set_time_limit(120s)
  tab = open_tab("/?part=chapter-5")
  tab.click("8 Across, EEL")
  tab.scroll_by(css(".offers"), 0.0, 900.0)
  tab.press("down")
  expect_usable(tab, 800)
}
