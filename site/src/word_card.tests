import random
import test_tabs { BrowserTab, css, open_tab, role, wait }
import ./playing { as_drawn, fidget, letters, row, top_left, untouched, verdicts, write }

with test_tabs

fn headings(tab: BrowserTab) -> List<Text> {
  tab.texts(css(".divider")).map(text => text.lower_ascii())
}

test "a word is pasted in, alters its crossings, and turns the claims" {
  tab = open_tab("/")
  write(tab, "3 Across, BLUES", "wheel")
  expect letters(tab) == "HAZEOWWHEELIODOLT"
  expect tab.texts(css(".slip")).join("") == "WHEL"
  expect tab.texts(css(".clue b")) == ["HAZE", "WHEEL", "DOLT", "HOW", "EWE", "HID", "LOT"]
  expect verdicts(tab) == "False False True"
  expect tab.texts(css(".note"))[0] == "The grid has three."
  expect tab.is_focused("3 Across, WHEEL") and tab.count(css(".index-card")) == 0
}

test "a square chooses its word, and a second press the word that crosses there" {
  tab = open_tab("/")
  tab.click(css(`[data-square="0,3"]`))
  expect tab.texts(css(".index-card h2")) == ["1 Across: instead of HAZE"]
  expect tab.texts(css(".selected .letter")).join("") == "HAZE"
  tab.click(css(`[data-square="0,3"]`))
  expect tab.texts(css(".selected .letter")).join("") == "EWE"
  tab.click(css(`[data-square="1,3"]`))
  expect tab.texts(css(".index-card h2")) == ["2 Down: instead of EWE"]
}

test "the list can be narrowed by subject, and a word picked from it" {
  tab = open_tab("/")
  tab.click("2 Down, EWE")
  tab.type("Subject", "body parts")
  expect tab.texts(css(".tally")) == ["1 word fits."]
  expect tab.texts(css(".offer:not(.blocked) b")) == ["EYE"]
  expect headings(tab) == ["within reach", "blocked, for now"]
  tab.click(css(".offer:not(.blocked)"))
  expect letters(tab) == "HAZEOYBLUESIODOLT"
}

test "a word is pencilled in before it's chosen, and rubbed out by Escape" {
  tab = open_tab("/")
  tab.click("3 Across, BLUES")
  expect tab.count(css(".pencil")) == 0
  tab.type("Letters or a word", "wheel")
  expect tab.texts(css(".pencil")).join("") == "WHEL"
  expect tab.texts(css(".offer small")) == ["HOB → HOW, LID → HID, SOT → LOT"]
  tab.press("escape")
  expect tab.count(css(".pencil")) == 0 and letters(tab) == untouched
  expect tab.is_focused("3 Across, BLUES")
}

test "a word that would spoil a crossing is refused, with the reason" {
  tab = open_tab("/")
  write(tab, "1 Across, HAZE", "hill")
  expect tab.texts(role(:alert)) == ["HILL would spoil EWE at 2 Down."]
  expect tab.count(css(".spoiled")) == 1 and letters(tab) == untouched
  tab.type("Letters or a word", "h")
  expect tab.count(role(:alert)) == 0
}

test "so is anything that isn't another listed word of the right length" {
  (typed, reason) = each(
    ("hzze", "HZZE isn’t in the word list."),
    ("haze", "HAZE is there already."),
    ("hazes", "1 Across needs four letters."),
    ("café", "Only the letters A to Z can go in a square."),
  )

  tab = open_tab("/")
  write(tab, "1 Across, HAZE", typed)
  expect tab.texts(role(:alert)) == [reason] and letters(tab) == untouched
}

test "a half-typed search doesn't follow the player to another slot" {
  tab = open_tab("/")
  tab.click("1 Across, HAZE")
  tab.type("Letters or a word", "ho")
  tab.click("2 Down, EWE")
  expect tab.value("Letters or a word") == "" and tab.count(css(".pencil")) == 0
  expect tab.is_focused("Letters or a word")
}

test "the word under the pointer is pencilled in, for as long as it's there" {
  tab = open_tab("/")
  tab.click("1 Across, HAZE")
  tab.type("Letters or a word", "ha")
  tab.hover(css(".offer", showing: "HARE"))
  expect tab.texts(css(".pencil")) == ["R"]
  tab.type("Letters or a word", "")
  tab.hover(css("h1"))
  expect tab.count(css(".pencil")) == 0
}

test "Enter writes nothing until a word has been reached with the keys" {
  tab = open_tab("/")
  tab.click("2 Down, EWE")
  tab.press("enter")
  tab.press("enter")
  expect letters(tab) == untouched
  first_two = tab.texts(css(".offer b"))[..2].list()
  tab.press("down")
  tab.press("down")
  tab.press("enter")
  expect tab.is_focused("2 Down, {first_two[1]}")
}

test "the pencil gives way to a claim's evidence, and a typed word can still be entered" {
  tab = open_tab("/")
  tab.click("3 Across, BLUES")
  tab.type("Letters or a word", "wheel")
  tab.click(css(".book li:nth-child(1) button"))
  expect tab.count(css(".pencil")) == 0 and tab.count(css(".ring")) == 2
  tab.click("Letters or a word")
  expect tab.count(css(".pencil")) == 4 and tab.count(css(".ring")) == 0
  tab.press("enter")
  expect tab.count(css(".ring")) == 3
}

test "each word is shown with its own tags, in the clues and on the card" {
  tab = open_tab("/")
  tab.click("1 Across, HAZE")
  tab.type("Letters or a word", "hake")
  expect tab.texts(css(".offer .tag")) == ["animal", "refreshment"]
  tab.press("enter")
  expect tab.texts(css(".clue .tag")).join(", ")
    == "animal, refreshment, musical term, person, household object, animal, household object, person"
}

test "pointing at a claim rings its evidence while a word is half typed" {
  tab = open_tab("/")
  tab.click("1 Across, HAZE")
  tab.type("Letters or a word", "ha")
  tab.hover(css(".book li:nth-child(2) button"))
  expect tab.count(css(".ring")) == 1 and tab.count(css(".pencil")) == 0
  tab.hover(css("h1"))
  expect tab.count(css(".ring")) == 0 and tab.texts(css(".pencil")) == ["K"]
}

test "so does pressing one after a subject has been chosen" {
  tab = open_tab("/")
  tab.click("1 Across, HAZE")
  tab.type("Letters or a word", "ha")
  tab.type("Subject", "animals")
  tab.click(css(".book li:nth-child(2) button"))
  tab.hover(css("h1"))
  expect tab.count(css(".ring")) == 1 and tab.count(css(".pencil")) == 0
  tab.click("Letters or a word")
  expect tab.count(css(".ring")) == 0 and tab.texts(css(".pencil")) == ["K"]
}

test "Enter writes the word that the pointer has pencilled in, and not the first in the list" {
  tab = open_tab("/")
  tab.click("1 Across, HAZE")
  tab.type("Letters or a word", "ha")
  tab.hover(css(".offer", showing: "HARE"))
  expect tab.texts(css(".pencil")) == ["R"]
  tab.press("enter")
  expect letters(tab) == "HAREOWBLUESIODOLT"
}

test "Enter writes the word that's shown or none, whatever the player did before" {
  set_time_limit(120s)
  var rng = random.new(1), written = Set<Text>()
  tab = open_tab("/")
  for _ in 0..30 {
    tab.click("1 Across, HAZE")
    done = fidget(tab, edit rng)
    tab.focus("Letters or a word")

    // While a claim's rings have the grid, the word is only highlighted on the card.
    highlighted = tab.texts(css(`.browsing [aria-selected="true"] b`)).join("")
    shown = if tab.count(css(".ring")) > 0 { highlighted } else { as_drawn(tab, top_left) }
    tab.press("enter")
    if letters(tab) == untouched {
      tab.press("escape")
    } else {
      expect (done, letters(tab)[..4]) == (done, shown)
      written.add(shown)
      tab.press("ctrl+z")
    }

    tab.hover(css("h1"))
  }

  expect written.size > 1
}

test "a refusal goes when the crossing that caused it is undone" {
  tab = open_tab("/")
  write(tab, "2 Down, EWE", "eye")
  write(tab, "1 Across, HAZE", "halo")
  expect tab.texts(role(:alert)) == ["HALO would spoil EYE at 2 Down."]
  tab.press_in("Ask for a hint", "ctrl+z")
  expect tab.texts(css(".tally")) == ["1 word fits."] and tab.count(role(:alert)) == 0
}

// Tries a word at 1 Across, where it's refused, and leaves the pointer on it.
fn be_refused(tab: BrowserTab, word: Str) {
  write(tab, "1 Across, HAZE", word)
  tab.hover(css(".offer"))
}

fn card_and_pencil(tab: BrowserTab) -> List<Text> {
  tab.texts(css(".index-card, .pencil")) + ["{tab.count(css(".spoiled"))} spoiled"]
}

test "a card that was open while the grid changed reads the same as one opened afterward" {
  set_time_limit(120s)
  word = each("hazy", "damp", "zero")
  (clue, crossing) = each(("2 Down, EWE", "eye"), ("3 Across, BLUES", "wheel"))
  (early, late) = (open_tab("/"), open_tab("/"))
  be_refused(early, word)
  write(late, clue, crossing)
  be_refused(late, word)
  expect card_and_pencil(early) == card_and_pencil(late)
}

test "where nothing fits, the words within reach are listed with the slots to alter" {
  tab = open_tab("/?part=chapter-5")
  tab.click("5 Across, POACHER")
  expect tab.texts(css(".tally")) == ["No word fits yet."] and headings(tab) == ["within reach"]
  expect tab.texts(css(".offer b"))
    == ["FEATHER", "HEATHER", "LEATHER", "TEACHER", "WEATHER", "BROTHER"]
  expect tab.texts(css(".offer small"))
    == List<Text>.filled(5, "alter 1 Down") + ["alter 1 Down and 4 Down"]
  tab.hover(row("BROTHER"))
  expect tab.count(css(".spoiled")) == 2 and tab.count(css(".forecast")) == 0
  tab.type("Letters or a word", "butcher")
  expect tab.texts(css(".tally")) == ["None of these fits, or is within reach."]
  expect headings(tab) == ["blocked, for now"]
}

test "the card says when nothing fits or is within reach" {
  tab = open_tab("/?part=appendix-1")
  tab.click(css(".clue", showing: "OSTRICH"))
  expect tab.texts(css(".tally")) == ["No other word fits here, or is within reach."]
  expect tab.count(css(".offer")) == 0
}

test "the last of over a thousand words within reach can be got to, by keys or by scrolling" {
  set_time_limit(120s)
  by_keys = each(true, false)
  tab = open_tab("/?part=appendix-2")
  tab.click(css(".clue", showing: "YARD"))
  expect tab.count(css(".offer")) < 100
  if by_keys {
    tab.press("up")
    tab.press("up")
  } else {
    for _ in 0..3 { tab.scroll_by(css(".offers"), 0.0, 50000.0) }
  }

  wait(1s)
  expect tab.bounding_box(row("WREN")).overlaps(tab.bounding_box(css(".offers")))
}

test "the word that Enter would write is scrolled into view, after a search or a key" {
  set_time_limit(120s)
  (address, word) = each(("/", "HAZE"), ("/", "HOB"), ("/?part=appendix-2", "YARD"))
  tab = open_tab(address)
  tab.click(css(".clue", showing: word))
  tab.scroll_by(css(".offers"), 0.0, 8000.0)
  for key in ["e", "up", "down"] {
    tab.press(key)
    wait(1s)
    expect tab.bounding_box(css(`[aria-selected="true"]`))
      .overlaps(tab.bounding_box(css(".offers")))
  }
}
