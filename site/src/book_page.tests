import random
import test_tabs { BrowserTab, css, open_tab, wait }
import ./fitting { all_moves }
import ./playing { clue_of, forecasts, letters, row, saved, verdicts, write }
import ./samples { parts_with_every_claim }

with test_tabs

test "a pencilled word is forecast beside the stamps, until the card is put away" {
  tab = open_tab("/?part=chapter-5")
  (stamps, squares) = (verdicts(tab), letters(tab))
  tab.click("1 Across, SAW")
  tab.hover(row("CAB"))
  expect forecasts(tab)
    == ["", "False: The north has one: LATHE.", "", "True: CHIP crosses POACHER.", ""]
  expect verdicts(tab) == stamps and stamps == "False False True False False"
  expect not tab.is_visible("This would win.")
  tab.click("Put the card away")
  expect tab.count(css(".forecast")) == 0 and tab.texts(css(".ledger h2")) == ["0 changes"]
  expect letters(tab) == squares and saved(tab) is none
}

test "a word that would win says so, and wins nothing while it's only pencilled" {
  tab = open_tab("/")
  write(tab, "3 Across, BLUES", "wheel")
  write(tab, "1 Down, HOW", "dew")
  before = saved(tab)
  tab.click("1 Across, DAZE")
  tab.type("Letters or a word", "feta")
  expect forecasts(tab)[1] == "True: The north has none." and tab.is_visible("This would win.")
  wait(10m)
  expect tab.count(css(".offprint")) == 0 and verdicts(tab) == "True False True"
  expect saved(tab) == before and before is not none
}

test "a blocked word has no forecast" {
  tab = open_tab("/")
  tab.click("1 Across, HAZE")
  tab.type("Letters or a word", "hill")
  expect tab.count(css(".pencil")) == 3 and tab.count(css(".forecast")) == 0
}

test "a forecast stays while a claim is pointed at, and goes with the pencil when it's pressed" {
  tab = open_tab("/")
  tab.click("3 Across, BLUES")
  tab.type("Letters or a word", "wheel")
  tab.hover(css(".book li:nth-child(1) button"))
  expect forecasts(tab) == ["False: The grid has three.", "", "True: Nothing comes after WHEEL."]
  tab.click(css(".book li:nth-child(1) button"))
  expect tab.count(css(".forecast")) == 0
}

test "a forecast follows a change that's made in another tab" {
  (tab, other) = (open_tab("/"), open_tab("/"))
  tab.click("3 Across, BLUES")
  tab.type("Letters or a word", "wheel")
  write(other, "1 Across, HAZE", "here")
  expect forecasts(tab)[0] == "True: The grid has four."
  write(other, "1 Across, HERE", "fare")
  expect tab.count(css(".spoiled")) == 1 and tab.count(css(".forecast")) == 0
}

fn printed(tab: BrowserTab) -> List<Text> {
  (stamps, notes) = (tab.texts(css(".verdict")), tab.texts(css(".note")))
  List.filled_by(stamps.size, at => "{stamps[at]}: {notes[at]}")
}

test "the book says what was forecast, once the word is written" {
  set_time_limit(120s)
  number = each(1..=10)
  part = parts_with_every_claim()[number - 1]
  var rng = random.new(number), grid = copy part.open().puzzle.start()
  tab = open_tab("/?part={part.key()}")
  for _ in 0..5 {
    moves = all_moves(grid)
    move = moves[rng.below(moves.size)]
    (before, stored) = (printed(tab), saved(tab))
    tab.click(clue_of(grid, move.change.slot))
    tab.type("Letters or a word", move.change.word)
    foretold = forecasts(tab)
    expect printed(tab) == before and saved(tab) == stored
    tab.press("enter")
    after = printed(tab)
    expect foretold == List<Text>.filled_by(after.size, at => if after[at] == before[at] {
      ""
    } else {
      after[at]
    })

    grid = move.after
  }
}

test "the claims keep still as words are pencilled, and no forecast runs into the next claim" {
  set_time_limit(120s)
  (address, clue, width) = each(
    ("/", "3 Across, BLUES", 1000),
    ("/?part=chapter-5", "1 Across, SAW", 1280),
    ("/?part=chapter-8", "2 Across, RAY", 320),
  )

  tab = open_tab(address)
  tab.resize(width, 800)
  tab.click(clue)
  wait(1s)
  places = tab.bounding_boxes(css(".sentence, .offers"))
  for _ in 0..20 {
    tab.press("down")
    expect tab.bounding_boxes(css(".sentence, .offers")) == places
    if tab.count(css(".forecast")) == 0 { continue }
    for box in tab.bounding_boxes(css(".forecast")) {
      expect not tab.bounding_boxes(css(".sentence, .note, .verdict"))
        .any(other => other.overlaps(box))
    }
  }
}
