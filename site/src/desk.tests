import test_tabs { BoundingBox, BrowserTab, css, role, wait }
import ./playing { forecasts, open_phone, row, saved, tap_twice }

with test_tabs

// Whether it's all in a window of this height, and clear of the card.
fn is_readable(tab: BrowserTab, box: BoundingBox, height: Int) -> Bool {
  card = tab.bounding_box(css(".index-card"))
  box.y >= -1.0
    and box.y + box.height <= F64(height) + 1.0
    and not BoundingBox { ..box, height: box.height - 1.0 }.overlaps(card)
}

test "on a touch screen a first tap pencils a word and shows its forecast, and a second writes it" {
  set_time_limit(120s)
  tab = open_phone("/?part=chapter-5")
  tab.tap("8 Across, EEL")
  tab.tap(row("OWL"))
  wait(1s)
  expect saved(tab) is none and tab.texts(css(".pencil")) == ["O", "W"]
  expect tab.texts(css(".verdict"))[2] == "True"
    and forecasts(tab)[2] == "False: The south has three."
  expect tab.bounding_boxes(css(".claim")).all(claim => is_readable(tab, claim, 844))
  tab.tap(row("GEL"))
  expect saved(tab) is none and tab.texts(css(".pencil")) == ["G"]
  tab.tap(row("GEL"))
  expect tab.texts(css(".ledger .change")) == ["EEL GEL 8 Across"]
}

test "Write writes the word that was tapped, and the list keeps still when it appears" {
  set_time_limit(120s)
  tab = open_phone("/?part=chapter-5")
  tab.tap("8 Across, EEL")
  place = tab.bounding_box(row("ADD"))
  expect not tab.is_visible("Write")
  tab.tap(row("AIL"))
  expect tab.bounding_box(row("ADD")) == place
  tab.tap("Write")
  expect tab.texts(css(".ledger .change")) == ["EEL AIL 8 Across"]
}

test "a tap writes no word that isn't showing in pencil, and a mouse still writes at once" {
  set_time_limit(120s)
  tab = open_phone("/?part=chapter-5")
  tab.tap("8 Across, EEL")
  tab.tap(row("AIL"))
  tab.tap(css(".book li:nth-child(1) button"))
  expect tab.count(css(".pencil")) == 0 and not tab.is_visible("Write")
  tab.tap(row("AIL"))
  expect saved(tab) is none and tab.texts(css(".pencil")) == ["A", "I"]
  tab.click(row("ALL"))
  expect tab.texts(css(".ledger .change")) == ["EEL ALL 8 Across"]
}

test "a blocked word that's tapped is pencilled and refused, and has no Write" {
  set_time_limit(120s)
  tab = open_phone("/")
  tab.tap("1 Across, HAZE")
  tab.type("Letters or a word", "hil")
  tab.tap(row("HILL"))
  expect tab.texts(role(:alert)) == ["HILL would spoil EWE at 2 Down."]
  expect tab.count(css(".spoiled")) == 1 and not tab.is_visible("Write")
}

test "on any phone a tap shows the first forecast, and the rest can be scrolled clear of the card" {
  set_time_limit(120s)
  (width, height) = each((320, 568), (568, 320), (390, 844), (844, 390))
  tab = open_phone("/?part=chapter-8", width: width, height: height)
  tab.tap("4 Across, SPA")
  tab.tap(row("IMP"))
  wait(1s)
  expect is_readable(tab, tab.bounding_box(css("#claim-0")), height)
  shown = forecasts(tab)
  var read = Set<Int>()
  for _ in 0..6 {
    for at, claim in tab.bounding_boxes(css(".claim")) {
      if is_readable(tab, claim, height) { read.add(at) }
    }

    tab.scroll_by(css("html"), 0.0, 100.0)
    wait(1s)
  }

  expect read.size == 7 and forecasts(tab) == shown and shown[0] == "False: The grid has none."
  expect not tab.overflows_horizontally(css("html"))
}

test "on a tablet that's held sideways, two taps in one place write the word" {
  set_time_limit(120s)
  (width, height) = each((1024, 768), (1180, 820))
  tab = open_phone("/?part=chapter-8", width: width, height: height)
  tab.tap("2 Across, RAY")
  tap_twice(tab, "ALL", pause: each(200ms, 700ms))
  expect tab.texts(css(".ledger .change")) == ["RAY ALL 2 Across"]
}

test "so they do on a shorter one, far down the list" {
  set_time_limit(120s)
  tab = open_phone("/?part=chapter-5", width: 1024, height: 690)
  tab.tap("8 Across, EEL")
  tab.scroll_by(css(".offers"), 0.0, tab.bounding_box(row("OWL")).y - 500.0)
  tap_twice(tab, "OWL")
  expect tab.texts(css(".ledger .change")) == ["EEL OWL 8 Across"]
}
