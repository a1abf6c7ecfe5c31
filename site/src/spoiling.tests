// What the page says and draws of a word that would spoil its crossings.
import test_tabs { BrowserTab, css, open_tab, role }
import ./contents { Part }
import ./playing { as_drawn, open_phone, row, write }
import ./samples { slot_named }

with test_tabs

// How the slot with this name looks, in the part that's open.
fn slot_reads(tab: BrowserTab, name: Str) -> Text {
  part = Part.from_key(tab.address().trim_prefix("/?part=")) else panic("no part is open")
  as_drawn(tab, slot_named(part.open().puzzle.start(), name))
}

fn row_says(tab: BrowserTab, word: Str) -> Text {
  at = tab.texts(css(".offer b")).find(word) else panic("the word has no row")
  tab.texts(css(".offer small"))[at]
}

test "a word within reach is refused with the word that it would spoil, as that stands" {
  tab = open_tab("/?part=chapter-5")
  tab.click("5 Across, POACHER")
  tab.click(row("TEACHER"))
  expect tab.texts(role(:alert)) == ["TEACHER would spoil SHIP at 1 Down."]
  expect tab.is_visible("Make room") and row_says(tab, "TEACHER") == "alter 1 Down"
}

test "a word is pencilled with a question mark where it would spoil a crossing, which is looped" {
  tab = open_tab("/?part=chapter-5")
  tab.click("5 Across, POACHER")
  tab.click(row("TEACHER"))
  expect slot_reads(tab, "5 Across") == "?EACHER" and slot_reads(tab, "1 Down") == "SHI?"
  expect ["x", "y", "width", "height"].map(name => tab.attribute(css(".spoiled"), name) else "")
    == ["5", "5", "50", "230"]
}

test "a blocked word's row and its refusal name the crossings in the order of their numbers" {
  tab = open_tab("/?part=chapter-5")
  tab.click("5 Across, POACHER")
  tab.type("Subject", "household objects")
  expect row_says(tab, "TOASTER") == "spoils SHIP, LATHE"
  tab.click(row("TOASTER"))
  expect tab.texts(role(:alert)) == ["TOASTER would spoil SHIP at 1 Down and LATHE at 2 Down."]
  expect not tab.is_visible("Make room")
}

test "a letter that would turn its crossing into a listed word is pencilled as it is" {
  tab = open_tab("/?part=chapter-7")
  tab.click("5 Across, TEMPEST")
  tab.type("Subject", "places")
  expect row_says(tab, "NURSERY") == "spoils COOT, UMBER"
  tab.hover(row("NURSERY"))
  expect slot_reads(tab, "5 Across") == "?U?SERY" and slot_reads(tab, "6 Down") == "YANK"
}

test "a typed word may spoil every one of its crossings" {
  tab = open_tab("/?part=chapter-7")
  write(tab, "5 Across, TEMPEST", "RAINBOW")
  expect tab.texts(role(:alert))
    == ["RAINBOW would spoil COOT at 1 Down, THIEF at 2 Down, UMBER at 4 Down and TANK at 6 Down."]
}

test "a tapped word that would spoil a crossing is pencilled with a question mark, and refused" {
  set_time_limit(120s)
  tab = open_phone("/?part=chapter-4")
  tab.tap(css(`.clue[aria-label^="2 Down"]`))
  tab.tap(row("FAIR"))
  expect slot_reads(tab, "2 Down") == "?AIR" and tab.is_visible("Make room")
  expect tab.texts(role(:alert)) == ["FAIR would spoil WAG at 2 Across."]
}

test "a crossing that has been altered is named as it stands now" {
  tab = open_tab("/?part=chapter-5")
  write(tab, "1 Across, SAW", "CAB")
  write(tab, "5 Across, POACHER", "BROTHER")
  expect tab.texts(role(:alert)) == ["BROTHER would spoil CHIP at 1 Down and LAPEL at 4 Down."]
}

test "the question marks go once room has been made" {
  tab = open_tab("/?part=chapter-5")
  tab.click("5 Across, POACHER")
  tab.click(row("BROTHER"))
  expect slot_reads(tab, "5 Across") == "?R?THER"
  tab.click("Make room")
  tab.click(row("SLAP"))
  tab.click(row("NAVEL"))
  expect slot_reads(tab, "5 Across") == "BROTHER"
  expect row_says(tab, "BROTHER") == "SLAP → SLAB, NAVEL → NOVEL"
}

test "a word that only repeats another is pencilled in full, and an unlisted one not at all" {
  tab = open_tab("/?part=chapter-5")
  tab.click("7 Across, WREN")
  tab.type("Letters or a word", "REEL")
  expect slot_reads(tab, "7 Across") == "REEL" and row_says(tab, "REEL") == "repeats REEL"
  tab.press("enter")
  expect tab.texts(role(:alert)) == ["REEL would be in the grid twice."]
  write(tab, "5 Across, POACHER", "TURNIPS")
  expect tab.texts(role(:alert)) == ["TURNIPS isn’t in the word list."]
  expect tab.count(css(".pencil")) == 0
}
