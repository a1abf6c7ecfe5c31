import test_tabs { css, open_tab }
import ./contents { Part }
import ./playing {
  letters, listed_changes, saved, storage_key, untouched, verdicts, win_first_chapter, write,
  write_change,
}
import ./preface { commands }

with test_tabs

test "changes are listed, and Undo takes back the last with its knock-ons" {
  tab = open_tab("/")
  expect tab.is_disabled("Undo") and tab.texts(css(".par")) == ["It can be done in 3."]
  write(tab, "2 Down, EWE", "eye")
  write(tab, "3 Across, BLUES", "wheel")
  expect tab.texts(css(".ledger h2")) == ["2 changes"]
  expect listed_changes(tab) == ["EWE EYE 2 Down", "BLUES WHEEL 3 Across"]
  expect verdicts(tab) == "False True True"
  tab.click("Undo")
  expect letters(tab) == "HAZEOYBLUESIODOLT" and verdicts(tab) == "False True False"
  tab.click("Undo")
  expect letters(tab) == untouched and tab.is_disabled("Undo")
}

test "starting again asks first" {
  tab = open_tab("/")
  write(tab, "2 Down, EWE", "eye")
  tab.click("Start again")
  tab.click("Cancel")
  expect letters(tab) != untouched
  tab.click("Start again")
  tab.click("Peel them off")
  expect letters(tab) == untouched
}

type TakingBack = button | keys | start_again

test "each way of taking changes back acts on the part that's open, and on no other" {
  set_time_limit(120s)
  part = each(Part.chapter(2), Part.appendix(1))
  how = TakingBack.all[each(0..TakingBack.all.size)]
  route = part.open().puzzle.route
  tab = open_tab("/")
  write(tab, "2 Down, EWE", "eye")
  tab.visit("/?part={part.key()}")
  for at, change in route.changes[..2] { write_change(tab, route.grids[at], change) }

  match how {
    :button => tab.click("Undo")
    :keys => tab.press("ctrl+z")
    :start_again => {
      tab.click("Start again")
      tab.click("Peel them off")
    }
  }

  expect tab.texts(css(".ledger h2"))
    == [if how == :start_again { "0 changes" } else { "1 change" }]
  tab.visit("/?part=chapter-1")
  expect letters(tab) == "HAZEOYBLUESIODOLT"
}

test "changes outlast a reload" {
  tab = open_tab("/")
  write(tab, "2 Down, EWE", "eye")
  tab.reload()
  expect letters(tab) == "HAZEOYBLUESIODOLT"
}

test "two tabs work on one crossword, and neither can spoil the other's crossing" {
  (one, other) = (open_tab("/"), open_tab("/"))
  other.click("1 Across, HAZE")
  other.type("Letters or a word", "feta")
  write(one, "2 Down, EWE", "eve")
  write(one, "6 Across, DOLT", "dart")
  other.press_in("Letters or a word", "enter")
  expect other.texts(css(".objection")) == ["FETA would spoil EVE at 2 Down."]
  other.type("Letters or a word", "hare")
  other.press_in("Letters or a word", "enter")
  expect letters(one) == "HAREOVBLUESIODART" and letters(other) == letters(one)
}

test "a save that was tampered with is only followed while it's legal" {
  tab = open_tab("/")
  write(tab, "2 Down, EWE", "eye")
  write(tab, "1 Across, HAZE", "hare")
  tab.store(:local, storage_key, (saved(tab) else "").replace("HARE", "HXRE"))
  tab.reload()
  expect letters(tab) == "HAZEOYBLUESIODOLT"
  write(tab, "1 Across, HAZE", "hake")
  expect letters(tab) == "HAKEOYBLUESIODOLT"
  tab.store(:local, storage_key, "nonsense")
  tab.reload()
  expect letters(tab) == untouched
}

test "play goes on when the browser can't save" {
  tab = open_tab("/")
  tab.set_storage_full(true)
  write(tab, "2 Down, EWE", "eye")
  write(tab, "1 Across, HAZE", "hare")
  expect letters(tab) == "HAREOYBLUESIODOLT"
}

test "every chapter can be won through the page, and its clues always match its squares" {
  set_time_limit(120s)
  part = Part.chapter(each(1..=8))
  route = part.open().puzzle.route
  tab = open_tab("/?part={part.key()}")
  expect tab.count(css(".verdict", text: "False")) >= 3
  for at, change in route.changes {
    (before, after) = (route.grids[at], route.grids[at + 1])
    write_change(tab, before, change)
    squares = after.shape.open_squares
    expect letters(tab).bytes == squares.map(square => u8(after.letter_at(square)))
    expect tab.texts(css(".clue b")).sorted() == after.entries.map(entry => entry.word).sorted()
  }

  tab.click("Publish")
  expect tab.count(css(".footnotes li")) == route.changes.size
}

test "pressing and typing at random breaks nothing" {
  set_time_limit(120s)
  open_tab(each("/", "/?part=appendix-5")).run_random_steps(120)
}

test "holding Ctrl+Z takes back one change, and not the whole game" {
  tab = open_tab("/")
  win_first_chapter(tab)
  tab.click("Publish")
  tab.key_down("ctrl")
  tab.key_down("z")
  for _ in 0..5 { tab.key_repeat("z") }
  expect tab.texts(css(".ledger h2")) == ["2 changes"]
}

// What's shown after a game is won, and then these keys are held down on a control.
fn after_holding(control: Str, keys: Str, repeats: Int) -> Text {
  tab = open_tab("/", browser: "{repeats} repeats")
  win_first_chapter(tab)
  tab.focus(control)
  held = keys.replace("mod", "ctrl").split('+').list()
  for key in held { tab.key_down(key) }
  for _ in 0..repeats { tab.key_repeat(held[held.size - 1]) }
  tab.screen()
}

test "a shortcut or a button that's held down does no more than one that's pressed" {
  set_time_limit(120s)
  presses = commands.map(command => ("Undo", Text(command.keys)))
    + [("Undo", "enter"), ("Undo", "space"), ("Start again", "enter")]
  (control, keys) = presses[each(0..presses.size)]
  expect after_holding(control, keys, 5) == after_holding(control, keys, 0)
}
