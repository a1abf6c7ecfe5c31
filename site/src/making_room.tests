import test_tabs { BrowserTab, css, open_tab, role, wait }
import ./playing { forecasts, letters, listed_changes, open_phone, row, saved, verdicts, write }

with test_tabs

fn take_aim(tab: BrowserTab, clue: Str, word: Str) {
  write(tab, clue, word)
  tab.click("Make room")
}

fn aim_for_brother() -> BrowserTab {
  tab = open_tab("/?part=chapter-5")
  take_aim(tab, "5 Across, POACHER", "brother")
  tab
}

// The card's heading, and the aim that it names.
fn card(tab: BrowserTab) -> Text { tab.texts(css(".index-card h2, .aim")).join(". ") }

fn offered(tab: BrowserTab) -> Text { tab.texts(css(".offer b")).join(" ") }

fn has_words(tab: BrowserTab, words: [Str]) -> Bool {
  words.all(word => tab.count(css(".clue b", text: word)) == 1)
}

test "only a word within reach is refused with Make room, and taking aim changes nothing" {
  tab = open_tab("/?part=chapter-5")
  before = (letters(tab), verdicts(tab), saved(tab))
  write(tab, "5 Across, POACHER", "butcher")
  expect tab.texts(role(:alert)) == ["BUTCHER would spoil SHIP at 1 Down and LAPEL at 4 Down."]
  expect not tab.is_visible("Make room")
  tab.type("Letters or a word", "")
  tab.click(row("BROTHER"))
  expect tab.texts(role(:alert)) == ["BROTHER would spoil SHIP at 1 Down and LAPEL at 4 Down."]
  tab.click("Make room")
  expect card(tab) == "1 Down: instead of SHIP. Making room for BROTHER at 5 Across."
  expect (letters(tab), verdicts(tab), saved(tab)) == before
}

test "the card turns to each crossing and then back to the aim, and each step is a change" {
  tab = aim_for_brother()
  expect offered(tab) == "LAMP LIMP SLAP" and tab.texts(css(".tally")) == ["3 words make room."]
  tab.click(row("SLAP"))
  expect card(tab) == "4 Down: instead of LAPEL. Making room for BROTHER at 5 Across."
  expect offered(tab) == "NAVEL"
  tab.click(row("NAVEL"))
  expect card(tab) == "5 Across: instead of POACHER"
    and has_words(tab, ["POACHER", "SLAP", "NAVEL"])
  expect tab.texts(css(".pencil")).join("") == "BROT" and tab.count(css(".forecast")) > 0
  tab.press("enter")
  expect has_words(tab, ["BROTHER", "SLAB", "NOVEL"])
  expect listed_changes(tab)
    == ["SHIP SLAP 1 Down", "LAPEL NAVEL 4 Down", "POACHER BROTHER 5 Across"]
  tab.click("Undo")
  expect has_words(tab, ["POACHER", "SLAP", "NAVEL"])
    and tab.texts(css(".ledger h2")) == ["2 changes"]
}

test "a search narrows the steps, and they have forecasts" {
  tab = aim_for_brother()
  tab.type("Letters or a word", "mp")
  expect offered(tab) == "LAMP LIMP" and forecasts(tab)[0] == "True: The grid has six."
  tab.type("Letters or a word", "chip")
  expect offered(tab) == "" and tab.texts(css(".tally")) == ["No word that makes room matches."]
}

test "Ctrl+Z takes back a step and drops the aim, even if it's held down" {
  tab = aim_for_brother()
  tab.click(row("SLAP"))
  tab.press("ctrl+z")
  expect has_words(tab, ["SHIP"]) and card(tab) == "4 Down: instead of LAPEL"
  expect tab.texts(css(".tally")) == ["29 words fit."]
    and tab.count(css(".offer:not(.blocked)")) == 29

  take_aim(tab, "5 Across, POACHER", "brother")
  tab.click(row("SLAP"))
  tab.click(row("NAVEL"))
  tab.key_down("ctrl")
  tab.key_down("z")
  tab.key_repeat("z")
  expect has_words(tab, ["SLAP", "LAPEL"]) and tab.count(css(".pencil")) == 0
}

test "a legal word that isn't a step is written, and drops the aim" {
  tab = open_tab("/")
  take_aim(tab, "1 Down, HOB", "emu")
  expect card(tab) == "1 Across: instead of HAZE. Making room for EMU at 1 Down."
    and offered(tab) == "BASE"
  tab.type("Letters or a word", "case")
  tab.press("enter")
  expect listed_changes(tab) == ["HAZE CASE 1 Across"] and card(tab) == ""
  tab.click("3 Across, BLUES")
  expect card(tab) == "3 Across: instead of BLUES"
}

test "the card is put away if the last step writes the aim too" {
  tab = open_tab("/")
  take_aim(tab, "1 Down, HOB", "hop")
  expect card(tab) == "3 Across: instead of BLUES. Making room for HOP at 1 Down."
  expect offered(tab) == "PANEL PAPER PAYER"
  tab.click(row("PANEL"))
  expect tab.is_visible("1 Down, HOP")
    and card(tab) == ""
    and tab.texts(css(".ledger h2")) == ["1 change"]
}

type Dropping = other_slot | card_away | other_tab | reload

test "another slot, closing the card, another tab or a reload ends the aim, and its steps stay" {
  set_time_limit(120s)
  how = Dropping.all[each(0..Dropping.all.size)]
  tab = aim_for_brother()
  tab.click(row("SLAP"))
  tab.click("4 Down, LAPEL")
  expect offered(tab) == "NAVEL"
  match how {
    :other_slot => tab.click("8 Across, EEL")
    :card_away => tab.click("Put the card away")
    :reload => tab.reload()
    :other_tab => {
      other = open_tab("/?part=chapter-5")
      write(other, "8 Across, EEL", "owl")
      other.click("Undo")
    }
  }

  tab.click("4 Down, LAPEL")
  expect card(tab) == "4 Down: instead of LAPEL" and has_words(tab, ["SLAP", "EEL"])
  expect tab.texts(css(".tally")) == ["29 words fit."]
}

test "a step that wins the puzzle wins as usual, and ends the aim" {
  tab = open_tab("/")
  write(tab, "3 Across, BLUES", "wheel")
  write(tab, "1 Down, HOW", "dew")
  take_aim(tab, "2 Down, EWE", "ate")
  tab.type("Letters or a word", "feta")
  expect offered(tab) == "FETA" and tab.is_visible("This would win.")
  tab.press("enter")
  expect card(tab) == "" and verdicts(tab) == "True True True"
  wait(3s)
  expect tab.count(css(".footnotes li")) == 3
}

test "neither a held Enter nor a double click goes on to write another word" {
  set_time_limit(120s)
  by_keys = each(true, false)
  tab = aim_for_brother()
  if by_keys {
    tab.click(row("SLAP"))
    tab.press("down")
    tab.key_down("enter")
    tab.key_repeat("enter")
    expect tab.texts(css(".pencil")).join("") == "BROT" and has_words(tab, ["POACHER", "NAVEL"])
  } else {
    tab.double_click(row("LAMP"))
    expect has_words(tab, ["LAMP", "LAPEL"])
  }
}

test "room can be made by touch" {
  set_time_limit(120s)
  tab = open_phone("/?part=chapter-5")
  tab.tap("5 Across, POACHER")
  tab.tap(row("BROTHER"))
  tab.tap("Make room")
  for word in ["SLAP", "NAVEL"] {
    tab.tap(row(word))
    wait(1s)
    tab.tap(row(word))
    wait(1s)
  }

  expect tab.texts(css(".pencil")).join("") == "BROT" and has_words(tab, ["POACHER"])
  tab.tap("Write")
  expect has_words(tab, ["BROTHER", "SLAB", "NOVEL"])
}

// The word that a screen reader is given as the field's active option, and those that are selected.
fn announced(tab: BrowserTab) -> List<Text> {
  active = tab.attribute("Letters or a word", "aria-activedescendant") else ""
  tab.texts(css("[id=\"{active}\"] b")) + tab.texts(css(`[aria-selected="true"] b`))
}

test "a screen reader is given the word that Enter writes, at the aim and after an arrow" {
  set_time_limit(120s)
  tab = open_tab("/")
  take_aim(tab, "1 Down, HOB", "emu")
  for step in ["base", "amber"] {
    tab.type("Letters or a word", step)
    tab.press("enter")
  }

  expect announced(tab) == ["EMU", "EMU"]
  if each(false, true) { tab.press("down") }
  heard = announced(tab)
  tab.press("enter")
  expect heard == [heard[0], heard[0]] and tab.is_visible("1 Down, {heard[0]}")
}
