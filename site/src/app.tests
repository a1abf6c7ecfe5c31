import test_tabs { css, open_tab, role, wait }
import ./playing { letters, untouched, write }

with test_tabs

test "the first chapter's crossword is drawn, and disagrees with the book" {
  tab = open_tab("/")
  expect letters(tab) == untouched
  expect tab.texts(css(".number")) == ["1", "2", "3", "4", "5", "6"]
  expect tab.texts(css(".verdict")) == ["False", "False", "False"]
  expect tab.texts(css(".note")) == [
    "The grid has two.",
    "The north has one: EWE.",
    "HOB, HAZE, EWE, LID, SOT and DOLT come after BLUES.",
  ]
}

test "pressing a claim rings its evidence, until it's pressed again" {
  tab = open_tab("/")
  expect tab.count(css(".ring")) == 0
  tab.click(css(".book li:nth-child(1) button"))
  tab.hover(css("h1"))
  expect tab.count(css("circle.ring")) == 2
  expect tab.attribute(css(".ring:nth-child(1)"), "transform") == "translate(180 0)"
  expect tab.attribute(css(".ring:nth-child(2)"), "transform") == "translate(180 120)"
  tab.click(css(".book li:nth-child(1) button"))
  tab.hover(css("h1"))
  expect tab.count(css(".ring")) == 0
}

test "pointing at a claim about a region shades it, and rings the words there" {
  tab = open_tab("/")
  tab.hover(css(".book li:nth-child(2) button"))
  expect tab.attribute(css(".region"), "data-region") == "north"
  expect ["x", "y", "width", "height"].map(name => tab.attribute(css(".ring"), name) else "")
    == ["185", "5", "50", "170"]
  tab.hover(css("h1"))
  expect tab.count(css(".region")) == 0
}

test "a claim that's pressed by key is ringed, though the pointer rests on another" {
  tab = open_tab("/")
  tab.hover(css(".book li:nth-child(1) button"))
  tab.press_in(css(".book li:nth-child(2) button"), "enter")
  expect tab.count(css("rect.ring")) == 1 and tab.count(css("circle.ring")) == 0
}

test "on a phone nothing overflows, and the card leaves the grid in view" {
  set_time_limit(120s)
  tab = open_tab("/?part=chapter-8")
  tab.resize(360, 740)
  expect not tab.overflows_horizontally(css("html"))
  tab.click("9 Across, YAK")
  wait(1s)
  (board, card) = (tab.bounding_box(css(".board")), tab.bounding_box(css(".index-card")))
  expect board.y >= 0.0 and board.y + board.height <= card.y + 1.0
  expect card.x >= 0.0 and card.x + card.width <= 360.0
}

test "on a phone that's held sideways, the card doesn't cover the word being changed" {
  set_time_limit(120s)
  tab = open_tab("/")
  tab.resize(740, 360)
  tab.click("6 Across, DOLT")
  wait(1s)
  card = tab.bounding_box(css(".index-card"))
  expect not tab.bounding_boxes(css(".selected .paper")).any(square => square.overlaps(card))
}

test "at any size of window, the whole grid and three words to choose from are in view" {
  set_time_limit(120s)
  (width, height) = each(
    (320, 568),
    (568, 320),
    (640, 360),
    (844, 390),
    (800, 500),
    (768, 1024),
    (990, 600),
    (1280, 720),
  )

  tab = open_tab("/?part=chapter-8")
  tab.resize(width, height)
  tab.click("9 Across, YAK")
  wait(1s)
  (grid, card) = (tab.bounding_box(css(".ground")), tab.bounding_box(css(".index-card")))
  third = tab.bounding_boxes(css(".offer"))[2]
  expect grid.y >= 0.0 and grid.y + grid.height <= F64(height) and not grid.overlaps(card)
  expect third.y + third.height <= min(card.y + card.height, F64(height))
  expect not tab.overflows_horizontally(css("html"))
}

test "the keys undo a change and open the leaves, but not while a word is being typed" {
  tab = open_tab("/")
  write(tab, "2 Down, EWE", "eye")
  tab.click("1 Across, HAZE")
  tab.press("c")
  tab.press("ctrl+z")
  expect tab.count(role(:dialog)) == 0 and letters(tab) == "HAZEOYBLUESIODOLT"
  tab.press("escape")
  tab.press("ctrl+z")
  tab.press("ctrl+z")
  expect letters(tab) == untouched
  tab.press("?")
  expect tab.is_visible("Notes for the Assistant")
  tab.click("Very good")
  tab.press("c")
  expect tab.texts(css("dialog h2")) == ["Contents"]
}

test "How to play explains the forecast and making room" {
  tab = open_tab("/")
  tab.click("How to play")
  expect tab.texts(css("dialog ul b")) == ["The forecast.", "Making room."]
}

test "and what spoiling a crossing means" {
  tab = open_tab("/")
  tab.click("How to play")
  expect tab.has_text(
    role(:dialog),
    "A word spoils a crossing if it would turn the other word into something that is not listed.",
  )
}

test "and that a change can be retracted" {
  tab = open_tab("/")
  tab.click("How to play")
  expect tab.has_text(
    role(:dialog),
    "Retract takes back any one change that no later one depends on.",
  )
}
