import test_tabs { css, open_tab, role }

with test_tabs

test "How to play explains the forecast and making room" {
  tab = open_tab("/")
  tab.click("How to play")
  expect tab.texts(css("dialog ul b")) == ["The forecast.", "Making room."]
}

test "How to play says what spoiling a crossing means" {
  tab = open_tab("/")
  tab.click("How to play")
  expect tab.has_text(
    role(:dialog),
    "A word spoils a crossing if it would turn the other word into something that is not listed.",
  )
}

test "How to play says that a change can be retracted" {
  tab = open_tab("/")
  tab.click("How to play")
  expect tab.has_text(
    role(:dialog),
    "Retract takes back any one change that no later one depends on.",
  )
}
