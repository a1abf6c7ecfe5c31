import json
import random
import test_tabs { BrowserTab, css, open_tab, role, wait }
import ./contents { Part }
import ./grid { Entry }
import ./playing {
  letters, listed_changes, open_phone, saved, storage_key, tap_twice, verdicts, write,
}
import ./samples { entry_in, random_game }

with test_tabs

const chapter_five = "/?part=chapter-5"
const retract_owl = "Retract change 1, OWL at 8 Across"
const cab_and_bill: List<Text> = ["SAW CAB 1 Across", "MALT BILL 3 Across"]

fn written(tab: BrowserTab) -> Text {
  listed_changes(tab).map(line => line.words().list()[1]).join(" ")
}

fn retract_button(at: Int) -> Text { css(".ledger li:nth-child({at + 1}) button") }

fn words(tab: BrowserTab) -> Text { tab.texts(css(".clue b")).join(" ") }

fn write_owl_cab_and_bill(tab: BrowserTab) {
  write(tab, "8 Across, EEL", "owl")
  write(tab, "1 Across, SAW", "cab")
  write(tab, "3 Across, MALT", "bill")
}

// These win Chapter V.
fn write_the_four(tab: BrowserTab) {
  write(tab, "1 Across, SAW", "cab")
  write(tab, "3 Across, MALT", "bill")
  write(tab, "4 Down, LAPEL", "easel")
  write(tab, "7 Across, WREN", "bled")
}

fn standing(tab: BrowserTab) -> Text {
  tab.click("Contents")
  shown = tab.texts(css(".standing"))[4]
  tab.click("Close")
  shown
}

test "a retracted change is gone as if it had never been made, and a reload shows the same" {
  set_time_limit(120s)
  tab = open_tab(chapter_five)
  write_owl_cab_and_bill(tab)
  expect tab.texts(css(".slip .letter")).join("") == "CBBILOW"
  tab.click(retract_owl)
  expect tab.is_focused(css(".ledger")) and tab.count(role(:dialog)) == 0
  if each(false, true) { tab.reload() }
  expect tab.texts(css(".ledger h2")) == ["2 changes"] and listed_changes(tab) == cab_and_bill
  expect tab.texts(role(:button, "Retract change 1, CAB at 1 Across")) == ["Retract"]
  expect tab.texts(role(:button, "Retract change 2, BILL at 3 Across")) == ["Retract"]
  expect words(tab) == "CAB BILL POACHER WREN EEL CHIP LITHE LAPEL REEL"
  expect tab.texts(css(".slip .letter")).join("") == "CBBIL"
  expect verdicts(tab) == "True True True True False"
}

test "a change can be retracted by the keys alone, and Undo then takes back the last that's left" {
  set_time_limit(120s)
  tab = open_tab(chapter_five)
  write_owl_cab_and_bill(tab)
  for _ in 0..20 {
    if not tab.is_focused("Retract change 2, CAB at 1 Across") { tab.press("tab") }
  }

  tab.press(each("enter", "space"))
  expect tab.is_focused(css(".ledger"))
  expect words(tab) == "SAW BILL POACHER WREN OWL SHIP LITHE LAPEL REEL"
  expect verdicts(tab) == "True False False False False"
  tab.click("Undo")
  expect listed_changes(tab) == ["EEL OWL 8 Across"]
}

test "a change that was written over can be retracted, and the line names what's now replaced" {
  tab = open_tab(chapter_five)
  write(tab, "8 Across, EEL", "owl")
  write(tab, "8 Across, OWL", "gel")
  tab.click(retract_owl)
  expect tab.is_visible("8 Across, GEL") and listed_changes(tab) == ["EEL GEL 8 Across"]
}

test "a retraction that leaves every claim true is published, with no footnote of its own" {
  tab = open_tab(chapter_five)
  write(tab, "8 Across, EEL", "owl")
  write_the_four(tab)
  expect verdicts(tab) == "True True False True True"
  tab.click(retract_owl)
  expect verdicts(tab) == "True True True True True" and tab.is_focused(css(".ledger"))
  expect tab.count(css("button", text: "Retract")) == 4
  wait(3s)
  notes = tab.texts(css(".footnotes li"))
  expect notes.size == 4 and notes[0].starts_with("At 1 Across, for SAW read CAB.")
  expect not notes.any(note => note.upper_ascii().contains("OWL"))
  expect tab.count(css("button", text: "Retract")) == 0 and standing(tab) == "★ 4 footnotes"
}

test "retracting a needless change after a win earns the star" {
  tab = open_tab(chapter_five)
  write(tab, "8 Across, EEL", "oil")
  write_the_four(tab)
  wait(3s)
  expect standing(tab) == "5 footnotes"
  tab.click("Back to the desk")
  tab.click("Retract change 1, OIL at 8 Across")
  wait(3s)
  expect tab.count(css(".footnotes li")) == 4 and standing(tab) == "★ 4 footnotes"
}

test "retracting a change that the win needs takes back the win, but not the star" {
  tab = open_tab(chapter_five)
  write_the_four(tab)
  wait(3s)
  tab.click("Back to the desk")
  expect tab.is_visible("Publish")
  tab.click("Retract change 1, CAB at 1 Across")
  wait(3s)
  expect listed_changes(tab).size == 3 and verdicts(tab) == "True False True False True"
  expect not tab.is_visible("Publish") and standing(tab) == "★ 4 footnotes"
}

// Each button that OWL, CAB and BILL have, with the changes that it leaves.
const retractions: List<(Str, Str)> = [
  (retract_owl, "CAB BILL"),
  ("Retract change 2, CAB at 1 Across", "OWL BILL"),
  ("Retract change 3, BILL at 3 Across", "OWL CAB"),
]

test "a double click retracts one change, whatever moves into its place" {
  set_time_limit(120s)
  (button, left) = retractions[each(0..3)]
  tab = open_tab(chapter_five)
  write_owl_cab_and_bill(tab)

  // Asking about layout moves the test to Chromium, where the second click finds what has moved.
  expect tab.bounding_box(button).height >= 24.0
  tab.double_click(button)
  expect written(tab) == left and tab.is_focused(css(".ledger"))
}

test "a double tap on a phone retracts one change, and a later tap retracts the next" {
  set_time_limit(120s)
  (button, left) = retractions[each(0..3)]
  tab = open_phone(chapter_five, width: 360, height: 740)
  write_owl_cab_and_bill(tab)

  // At the foot of the page the lines above move down, and elsewhere those below move up.
  tab.focus(button)
  tab.scroll_by(css("html"), 0.0, each(2000.0, -100.0))
  wait(1s)
  tap_twice(tab, button, pause: 150ms)
  expect written(tab) == left and tab.is_focused(css(".ledger"))
  wait(1s)
  tab.tap(retract_button(0))
  expect written(tab) == left.words().list()[1] and not tab.overflows_horizontally(css("html"))
}

test "a key that's held down or pressed twice retracts one change" {
  set_time_limit(120s)
  key = each("enter", "space")
  tab = open_tab(chapter_five)
  write_owl_cab_and_bill(tab)
  tab.focus(retract_owl)
  tab.key_down(key)
  for _ in 0..10 {
    wait(200ms)
    tab.key_repeat(key)
  }

  tab.key_up(key)
  tab.press(key)
  expect listed_changes(tab) == cab_and_bill and tab.is_focused(css(".ledger"))
}

test "retracting the only change leaves the desk as it began" {
  tab = open_tab(chapter_five)
  (grid, advice) = (letters(tab), tab.texts(css(".advice p")))
  write(tab, "1 Across, SAW", "cab")
  tab.click("Retract change 1, CAB at 1 Across")
  expect tab.texts(css(".ledger h2")) == ["0 changes"] and tab.is_disabled("Undo")
  expect letters(tab) == grid and tab.texts(css(".advice p")) == advice and advice.size == 2
  expect tab.is_focused(css(".ledger"))
}

test "two tabs that retract the same change at once take back only that one" {
  (tab, other) = (open_tab(chapter_five), open_tab(chapter_five, browser: "other"))
  write_owl_cab_and_bill(tab)
  write_owl_cab_and_bill(other)
  other.click(retract_owl)
  tab.store(:local, storage_key, saved(other), is_heard: false)
  tab.click(retract_owl)
  expect listed_changes(tab) == cab_and_bill and saved(tab) == saved(other)
}

test "a change that a later one depends on stays, with all the others, and the note says why" {
  (first, second, objection) = each(
    (
      ("8 Across, EEL", "OWL"),
      ("6 Down, REEL", "ROSE"),
      "OWL has to stay. Without it, change 3, ROSE at 6 Down, would spoil 8 Across.",
    ),
    (
      ("6 Down, REEL", "RAIL"),
      ("7 Across, WREN", "REEL"),
      "RAIL has to stay. Without it, change 3, REEL at 7 Across, would put REEL in the grid twice.",
    ),
    (
      ("8 Across, EEL", "OWL"),
      ("8 Across, OWL", "EEL"),
      "OWL has to stay. Without it, change 3, EEL at 8 Across, would change nothing.",
    ),
  )

  tab = open_tab(chapter_five)
  for (clue, word) in [first, ("1 Across, SAW", "CAB"), second, ("3 Across, MALT", "BILL")] {
    write(tab, clue, word)
  }

  before = (letters(tab), listed_changes(tab), saved(tab))
  tab.press_in(retract_button(0), "enter")
  expect tab.texts(css("li:first-child [role=alert]")) == [objection]
  expect (letters(tab), listed_changes(tab), saved(tab)) == before
    and tab.is_focused(retract_button(0))

  // Once the later change has gone, so can the first.
  tab.click(retract_button(2))
  expect tab.count(role(:alert)) == 0
  tab.click(retract_button(0))
  expect listed_changes(tab) == cab_and_bill
}

test "the objection goes when the changes do, and a refusal doesn't publish a win" {
  tab = open_tab(chapter_five)
  write_the_four(tab)
  write(tab, "8 Across, EEL", "owl")
  write(tab, "8 Across, OWL", "eel")
  tab.click("Publish")
  tab.click("Back to the desk")
  tab.click(retract_button(4))
  wait(3s)
  expect tab.count(role(:alert)) == 1 and listed_changes(tab).size == 6
  expect tab.is_focused(retract_button(4))
  tab.click("Undo")
  expect tab.count(role(:alert)) == 0
}

// Opens a part as if these changes had been played in it.
fn open_game(tab: BrowserTab, part: Part, changes: [Entry]) {
  game = `{"attempts":{"` + part.key() + `":{"changes":` + json.encode(changes) + "}}}"
  tab.store(:local, storage_key, game)
  tab.visit("/?part={part.key()}")
}

test "in any game a retraction shows what the other changes alone do, or leaves everything" {
  set_time_limit(120s)
  seed = u16(each(0..8))
  part = Part.chapter(1 + seed)
  var changes = copy random_game(seed).changes, rng = random.new(seed)
  (tab, other) = (open_tab("/"), open_tab("/", browser: "other"))
  open_game(tab, part, changes)
  for _ in 0..6 {
    at = rng.below(changes.size)
    remaining = changes[..at] + changes[at + 1..]
    open_game(other, part, remaining)
    before = (letters(tab), listed_changes(tab), saved(tab))
    tab.click(retract_button(at))
    if listed_changes(other).size == remaining.size {
      expect tab.screen() == other.screen()
      changes = remaining
    } else {
      expect (letters(tab), listed_changes(tab), saved(tab)) == before
      expect tab.has_text(role(:alert), "Without it, change {listed_changes(other).size + 2}, ")
    }
  }
}

test "in a long list on a phone, an objection is in view and a retraction keeps its place" {
  set_time_limit(120s)
  start = Part.chapter(5).open().puzzle.start()
  to_and_fro = List.filled_by(30, at => entry_in(start, "8 Across", ["OWL", "EEL"][at % 2]))
  tab = open_phone("/", width: 320, height: 568)
  open_game(tab, :chapter(5), [entry_in(start, "1 Across", "CAB")] + to_and_fro)
  tab.focus(retract_button(1))
  wait(1s)
  tap_twice(tab, retract_button(1), pause: 150ms)
  wait(1s)
  (alert, list) = (tab.bounding_box(role(:alert)), tab.bounding_box(css(".ledger .scroller")))
  expect listed_changes(tab).size == 31 and alert.y >= max(list.y, 0.0)
  expect alert.y + alert.height <= min(list.y + list.height, 568.0)
  tab.tap(retract_button(0))
  wait(1s)
  expect listed_changes(tab).size == 30
    and tab.bounding_box(retract_button(0)).overlaps(tab.bounding_box(css(".ledger .scroller")))
}
