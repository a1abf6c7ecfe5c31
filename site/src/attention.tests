// Which word has the pencil, as the player turns among the mouse, the wheel, the keys, the
// claims and a finger. A pen is tried by test/pen.mjs.
import random
import test_tabs { BrowserTab, css, open_tab, role, wait }
import ./playing {
  as_drawn, bottom_right, fidget, forecasts, is_readable, letters, listed_changes, open_phone, row,
  saved, top_left, untouched, write,
}

with test_tabs

test "a word is pencilled in before it's chosen, and rubbed out by Escape" {
  tab = open_tab("/")
  tab.click("3 Across, BLUES")
  expect tab.count(css(".pencil")) == 0
  tab.type("Letters or a word", "wheel")
  expect tab.texts(css(".pencil")).join("") == "WHEL"
  expect tab.texts(css(".offer small")) == ["HOB → HOW, LID → HID, SOT → LOT"]
  tab.press("escape")
  expect tab.count(css(".pencil")) == 0 and letters(tab) == untouched
  expect tab.is_focused("3 Across, BLUES")
}

test "the word under the pointer is pencilled in, for as long as it's there" {
  tab = open_tab("/")
  tab.click("1 Across, HAZE")
  tab.type("Letters or a word", "ha")
  tab.hover(css(".offer", showing: "HARE"))
  expect tab.texts(css(".pencil")) == ["R"]
  tab.type("Letters or a word", "")
  tab.hover(css("h1"))
  expect tab.count(css(".pencil")) == 0
}

test "Enter writes nothing until a word has been reached with the keys" {
  tab = open_tab("/")
  tab.click("2 Down, EWE")
  tab.press("enter")
  tab.press("enter")
  expect letters(tab) == untouched
  first_two = tab.texts(css(".offer b"))[..2].list()
  tab.press("down")
  tab.press("down")
  tab.press("enter")
  expect tab.is_focused("2 Down, {first_two[1]}")
}

test "Enter writes the word that the pointer has pencilled in, and not the first in the list" {
  tab = open_tab("/")
  tab.click("1 Across, HAZE")
  tab.type("Letters or a word", "ha")
  tab.hover(css(".offer", showing: "HARE"))
  expect tab.texts(css(".pencil")) == ["R"]
  tab.press("enter")
  expect letters(tab) == "HAREOWBLUESIODOLT"
}

fn middle_of(tab: BrowserTab, target: Str) -> F64 {
  box = tab.bounding_box(target)
  box.y + box.height / 2.0
}

// Turns the wheel until the word is at the middle of the list. The mouse doesn't move.
fn wheel_to(tab: BrowserTab, word: Str) {
  tab.scroll_by(css(".offers"), 0.0, middle_of(tab, row(word)) - middle_of(tab, css(".offers")))
  wait(1s)
}

test "the word that the wheel brings under the mouse is pencilled, forecast and written" {
  set_time_limit(120s)
  tab = open_tab("/")
  tab.resize(1366, 768)
  write(tab, "3 Across, BLUES", "wheel")
  write(tab, "1 Down, HOW", "dew")
  tab.click("1 Across, DAZE")
  wheel_to(tab, "FETA")
  tab.hover(css(".offers"))
  expect tab.is_visible("This would win.")
  wheel_to(tab, "FIRE")
  expect as_drawn(tab, top_left) == "FIRE" and forecasts(tab) == ["", "", ""]
  expect not tab.is_visible("This would win.")
  wheel_to(tab, "FETA")
  expect tab.is_visible("This would win.")
  tab.pointer_down()
  tab.pointer_up()
  wait(3s)
  expect tab.count(css(".footnotes li")) == 3
}

test "a word that the keys reach stays pencilled, though the list scrolls under the mouse" {
  set_time_limit(120s)
  tab = open_tab("/?part=chapter-5")
  tab.resize(1366, 768)
  tab.click("8 Across, EEL")
  tab.hover(row("AIL"))
  rested = middle_of(tab, row("AIL"))
  for _ in 0..=(tab.texts(css(".offer b")).find("ELF") else panic("ELF fits")) { tab.press("down") }
  wait(1s)
  expect middle_of(tab, row("AIL")) < rested and as_drawn(tab, bottom_right) == "ELF"
  tab.press("enter")
  expect listed_changes(tab) == ["EEL ELF 8 Across"]
}

// The word that a click would write. A heading in the list has none.
fn under_mouse(tab: BrowserTab) -> Text? { tab.texts(css(".offer:hover b")).first() }

test "a word that the page scrolls under the mouse is pencilled" {
  set_time_limit(120s)
  tab = open_tab("/?part=chapter-5")
  tab.resize(1366, 400)
  tab.click("8 Across, EEL")
  tab.scroll_by(css(".search"), 0.0, -400.0)
  wait(1s)
  tab.hover(css(".search"))
  tab.scroll_by(css(".search"), 0.0, 100.0)
  wait(1s)
  expect under_mouse(tab) == as_drawn(tab, bottom_right)
}

test "the pencil gives way to a claim's evidence, and a typed word can still be entered" {
  tab = open_tab("/")
  tab.click("3 Across, BLUES")
  tab.type("Letters or a word", "wheel")
  tab.click(css(".book li:nth-child(1) button"))
  expect tab.count(css(".pencil")) == 0 and tab.count(css(".ring")) == 2
  tab.click("Letters or a word")
  expect tab.count(css(".pencil")) == 4 and tab.count(css(".ring")) == 0
  tab.press("enter")
  expect tab.count(css(".ring")) == 3
}

test "pointing at a claim rings its evidence while a word is half typed" {
  tab = open_tab("/")
  tab.click("1 Across, HAZE")
  tab.type("Letters or a word", "ha")
  tab.hover(css(".book li:nth-child(2) button"))
  expect tab.count(css(".ring")) == 1 and tab.count(css(".pencil")) == 0
  tab.hover(css("h1"))
  expect tab.count(css(".ring")) == 0 and tab.texts(css(".pencil")) == ["K"]
}

test "pressing a claim rings its evidence after a subject has been chosen" {
  tab = open_tab("/")
  tab.click("1 Across, HAZE")
  tab.type("Letters or a word", "ha")
  tab.type("Subject", "animals")
  tab.click(css(".book li:nth-child(2) button"))
  tab.hover(css("h1"))
  expect tab.count(css(".ring")) == 1 and tab.count(css(".pencil")) == 0
  tab.click("Letters or a word")
  expect tab.count(css(".ring")) == 0 and tab.texts(css(".pencil")) == ["K"]
}

test "turning back to a word from a claim pencils it again, though the card was on it all along" {
  tab = open_tab("/?part=chapter-5")
  write(tab, "5 Across, POACHER", "teacher")
  tab.click("Make room")
  tab.click(row(tab.texts(css(".offer b"))[0]))
  tab.click(css("#claim-0 button"))
  expect tab.count(css(".pencil")) == 0
  tab.hover(row("TEACHER"))
  expect tab.texts(css(".pencil")) == ["T", "E"]

  // There's one match, so neither typing on nor an arrow reaches another word.
  tab.type("Letters or a word", "teach")
  for key in ["e", "down"] {
    tab.hover(css("#claim-{if key == "e" { 1 } else { 2 }} button"))
    expect tab.count(css(".pencil")) == 0
    tab.press(key)
    expect tab.texts(css(".pencil")) == ["T", "E"]
  }
}

test "a claim that's pointed at keeps its rings while the letters typed match no word" {
  tab = open_tab("/")
  tab.click("1 Across, HAZE")
  tab.press("h")
  tab.hover(css("#claim-1 button"))
  tab.press("q")
  expect tab.count(css(".offer")) == 0 and tab.count(css(".ring")) == 1
  tab.press("backspace")
  expect tab.count(css(".ring")) == 0 and tab.count(css(".pencil")) > 0
}

test "on a touch screen a first tap pencils a word and shows its forecast, and a second writes it" {
  set_time_limit(120s)
  tab = open_phone("/?part=chapter-5")
  tab.tap("8 Across, EEL")
  tab.tap(row("OWL"))
  wait(1s)
  expect saved(tab) is none and tab.texts(css(".pencil")) == ["O", "W"]
  expect tab.texts(css(".verdict"))[2] == "True"
    and forecasts(tab)[2] == "False: The south has three."
  expect tab.bounding_boxes(css(".claim")).all(claim => is_readable(tab, claim, 844))
  tab.tap(row("GEL"))
  expect saved(tab) is none and tab.texts(css(".pencil")) == ["G"]
  tab.tap(row("GEL"))
  expect listed_changes(tab) == ["EEL GEL 8 Across"]
}

test "Write writes the word that was tapped, and the list keeps still when it appears" {
  set_time_limit(120s)
  tab = open_phone("/?part=chapter-5")
  tab.tap("8 Across, EEL")
  place = tab.bounding_box(row("ADD"))
  expect not tab.is_visible("Write")
  tab.tap(row("AIL"))
  expect tab.bounding_box(row("ADD")) == place
  tab.tap("Write")
  expect listed_changes(tab) == ["EEL AIL 8 Across"]
}

test "a tap writes no word that isn't showing in pencil, and a mouse still writes at once" {
  set_time_limit(120s)
  tab = open_phone("/?part=chapter-5")
  tab.tap("8 Across, EEL")
  tab.tap(row("AIL"))
  tab.tap(css(".book li:nth-child(1) button"))
  expect tab.count(css(".pencil")) == 0 and not tab.is_visible("Write")
  tab.tap(row("AIL"))
  expect saved(tab) is none and tab.texts(css(".pencil")) == ["A", "I"]
  tab.click(row("ALL"))
  expect listed_changes(tab) == ["EEL ALL 8 Across"]
}

test "a blocked word that's tapped is pencilled and refused, and has no Write" {
  set_time_limit(120s)
  tab = open_phone("/")
  tab.tap("1 Across, HAZE")
  tab.type("Letters or a word", "hil")
  tab.tap(row("HILL"))
  expect tab.texts(role(:alert)) == ["HILL would spoil EWE at 2 Down."]
  expect tab.count(css(".spoiled")) == 1 and not tab.is_visible("Write")
}

// The word that 8 Across shows, and whether the card offers to write it.
fn pencil_and_write(tab: BrowserTab) -> (Text, Bool) {
  (as_drawn(tab, bottom_right), tab.is_visible("Write"))
}

// On a touch screen that also has a mouse, taps OWL and then points at OIL and away again.
fn tap_owl_and_point_past_it() -> BrowserTab {
  tab = open_phone("/?part=chapter-5", width: 1280, height: 800)
  tab.tap("8 Across, EEL")
  tab.tap(row("OWL"))
  expect pencil_and_write(tab) == ("OWL", true)
  tab.hover(row("OIL"))
  expect pencil_and_write(tab) == ("OIL", false)
  tab.hover(css("h1"))
  tab
}

test "a tapped word gives way to the mouse, and has the pencil back when the mouse leaves" {
  set_time_limit(120s)
  expect pencil_and_write(tap_owl_and_point_past_it()) == ("OWL", true)
}

test "the first arrow after a tap stays on the tapped word, and leaves it to Enter to write" {
  set_time_limit(120s)
  tab = tap_owl_and_point_past_it()
  tab.press_in("Letters or a word", "down")
  expect pencil_and_write(tab) == ("OWL", false)
  tab.press("enter")
  expect listed_changes(tab) == ["EEL OWL 8 Across"]
}

// A blocked word is pencilled with question marks, and this takes them for its letters.
fn filled_in(drawn: Str, word: Str) -> Text {
  List.filled_by(drawn.size, at => if drawn[at] == '?' { word[at] } else { drawn[at] }).utf8_lossy()
}

type Input = nudge_mouse | turn_wheel | page_list | press_arrow | press_claim

test "the pencil is on the word that the player last turned to, however they did" {
  set_time_limit(120s)
  (width, height) = each((1366, 768), (800, 900))
  var rng = random.new(width), nudge = 0.0
  tab = open_tab("/?part=chapter-5")
  tab.resize(width, height)
  tab.click("8 Across, EEL")
  tab.hover(css(".offers"))
  for step in 0..40 {
    how = rng.choice(Input.all) else panic("there are inputs")
    list = tab.bounding_box(css(".offers"))
    is_down = step < 10 or rng.below(3) > 0
    match how {
      :nudge_mouse => {
        nudge = 4.0 - nudge
        tab.point_at(css(".offers"), 40.0 + nudge, list.height / 2.0)
      }
      :turn_wheel => {
        distance = if rng.below(2) == 0 { 3.0 } else { 120.0 }
        tab.scroll_by(css(".offers"), 0.0, if is_down { distance } else { -distance })
      }
      :page_list => tab.press_in(css(".offers"), if is_down { "pagedown" } else { "pageup" })
      :press_arrow => tab.press_in("Letters or a word", if is_down { "down" } else { "up" })
      :press_claim => tab.press_in(css("#claim-0 button"), "enter")
    }

    wait(500ms)
    keyed = tab.texts(css(`.browsing [aria-selected="true"] b`)).first() else "EEL"
    word = match how {
      :press_arrow => keyed
      :press_claim => "EEL"
      else => under_mouse(tab) else keyed
    }

    drawn = as_drawn(tab, bottom_right)
    expect "{step} {how} {filled_in(drawn, word)}" == "{step} {how} {word}"
  }
}

test "Enter writes the word that's shown or none, whatever the player did before" {
  set_time_limit(120s)
  var rng = random.new(1), written = Set<Text>()
  tab = open_tab("/")
  for _ in 0..30 {
    tab.click("1 Across, HAZE")
    done = fidget(tab, edit rng)
    tab.focus("Letters or a word")

    // While a claim's rings have the grid, the word is only highlighted on the card.
    highlighted = tab.texts(css(`.browsing [aria-selected="true"] b`)).join("")
    shown = if tab.count(css(".ring")) > 0 { highlighted } else { as_drawn(tab, top_left) }
    tab.press("enter")
    if letters(tab) == untouched {
      tab.press("escape")
    } else {
      expect (done, letters(tab)[..4]) == (done, shown)
      written.add(shown)
      tab.press("ctrl+z")
    }

    tab.hover(css("h1"))
  }

  expect written.size > 1
}
