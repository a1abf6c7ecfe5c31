// On a touch screen, a tap brings its forecast into view and leaves the word where it was.
import random
import test_tabs { BrowserTab, css, wait }
import ./playing {
  forecasts, is_readable, listed_changes, open_phone, row, tap_at, tap_twice, write,
}

with test_tabs

test "on any phone a tap shows the first forecast, and the rest can be scrolled clear of the card" {
  set_time_limit(120s)
  (width, height) = each((320, 568), (568, 320), (390, 844), (844, 390))
  tab = open_phone("/?part=chapter-8", width: width, height: height)
  tab.tap("4 Across, SPA")
  tab.tap(row("IMP"))
  wait(1s)
  expect is_readable(tab, tab.bounding_box(css("#claim-0")), height)
  shown = forecasts(tab)
  var read = Set<Int>()
  for _ in 0..6 {
    for at, claim in tab.bounding_boxes(css(".claim")) {
      if is_readable(tab, claim, height) { read.add(at) }
    }

    tab.scroll_by(css("html"), 0.0, 100.0)
    wait(1s)
  }

  expect read.size == 7 and forecasts(tab) == shown and shown[0] == "False: The grid has none."
  expect not tab.overflows_horizontally(css("html"))
}

test "on a tablet that's held sideways, two taps in one place write the word" {
  set_time_limit(120s)
  (width, height) = each((1024, 768), (1180, 820))
  tab = open_phone("/?part=chapter-8", width: width, height: height)
  tab.tap("2 Across, RAY")
  tap_twice(tab, row("ALL"), pause: each(200ms, 700ms))
  expect listed_changes(tab) == ["RAY ALL 2 Across"]
}

test "on a short tablet, two taps in one place write a word that's far down the list" {
  set_time_limit(120s)
  tab = open_phone("/?part=chapter-5", width: 1024, height: 690)
  tab.tap("8 Across, EEL")
  tab.scroll_by(css(".offers"), 0.0, tab.bounding_box(row("OWL")).y - 500.0)
  tap_twice(tab, row("OWL"))
  expect listed_changes(tab) == ["EEL OWL 8 Across"]
}

const touch_screens: List<(Int, Int)> = [
  (320, 568), (544, 320), (768, 1024), (1024, 500), (1024, 690), (1024, 768), (1280, 600),
]

// Taps a word, and sees that it's marked, and still where it was.
fn expect_still(tab: BrowserTab, word: Str) {
  place = tab.bounding_box(row(word))
  tap_at(tab, place.x + place.width / 2.0, place.y + place.height / 2.0)
  wait(600ms)
  expect tab.texts(css(".held b")) == [word] and tab.bounding_box(row(word)) == place
}

test "no tap moves the word that it lands on, however the page and the list were scrolled" {
  set_time_limit(120s)
  (width, height) = touch_screens[each(0..touch_screens.size)]
  var rng = random.new(width + height), taps = 0
  tab = open_phone("/?part=chapter-8", width: width, height: height)
  tab.tap("2 Across, RAY")

  // This lists words that fit, words within reach and other blocked words.
  tab.type("Subject", "animals")
  for _ in 0..8 {
    tab.scroll_by(css("html"), 0.0, F64(rng.below(400) - 200))
    tab.scroll_by(css(".offers"), 0.0, F64(rng.below(700) - 150))
    (list, words) = (tab.bounding_box(css(".offers")), tab.texts(css(".offer:not(.held) b")))
    var in_view = List<Text>()
    for at, box in tab.bounding_boxes(css(".offer:not(.held) b")) {
      if max(list.y, 0.0) <= box.y
          and box.y + box.height <= min(list.y + list.height, F64(height)) {
        in_view.push(words[at])
      }
    }

    expect_still(tab, rng.choice(in_view) else continue)
    taps += 1
  }

  expect taps >= 6
}

test "saying that a tapped word would win doesn't move it, even on the narrowest card" {
  set_time_limit(120s)
  tab = open_phone("/", width: 544, height: 320)
  write(tab, "3 Across, BLUES", "wheel")
  write(tab, "1 Down, HOW", "dew")
  write(tab, "2 Down, EWE", "ate")
  tab.tap("Make room")
  tab.type("Letters or a word", "feta")
  expect_still(tab, "FETA")
  expect tab.is_visible("This would win.")
}

test "a tablet held sideways brings every claim into view at a tap, where they fit" {
  set_time_limit(120s)
  (width, height) = each((1024, 768), (1180, 820))
  tab = open_phone("/?part=chapter-8", width: width, height: height)
  tab.tap("2 Across, RAY")
  expect_still(tab, "ALL")
  expect tab.bounding_boxes(css(".claim")).all(claim => is_readable(tab, claim, height))
}
