import random
import test_tabs { BrowserTab, css, open_tab }
import ./playing { fidget, write, write_change }
import ./samples { parts_with_every_claim }
import ./wording

with test_tabs

test "pressing a claim rings its evidence, until it's pressed again" {
  tab = open_tab("/")
  expect tab.count(css(".ring")) == 0
  tab.click(css(".book li:nth-child(1) button"))
  tab.hover(css("h1"))
  expect tab.count(css("circle.ring")) == 2
  expect tab.attribute(css(".ring:nth-child(1)"), "transform") == "translate(180 0)"
  expect tab.attribute(css(".ring:nth-child(2)"), "transform") == "translate(180 120)"
  tab.click(css(".book li:nth-child(1) button"))
  tab.hover(css("h1"))
  expect tab.count(css(".ring")) == 0
}

test "pointing at a claim about a region shades it, and rings the words there" {
  tab = open_tab("/")
  tab.hover(css(".book li:nth-child(2) button"))
  expect tab.attribute(css(".region"), "data-region") == "north"
  expect ["x", "y", "width", "height"].map(name => tab.attribute(css(".ring"), name) else "")
    == ["185", "5", "50", "170"]
  tab.hover(css("h1"))
  expect tab.count(css(".region")) == 0
}

test "a claim that's pressed by key is ringed, though the pointer rests on another" {
  tab = open_tab("/")
  tab.hover(css(".book li:nth-child(1) button"))
  tab.press_in(css(".book li:nth-child(2) button"), "enter")
  expect tab.count(css("rect.ring")) == 1 and tab.count(css("circle.ring")) == 0
}

test "the shading covers the two rows or columns on the side that the claim names" {
  set_time_limit(120s)

  // Each case has a claim, a square at the inner edge of its region, and the next one in.
  (address, claim_number, inside, outside) = each(
    ("/?part=chapter-8", 3, "1,2", "2,2"),
    ("/?part=chapter-8", 5, "3,5", "3,4"),
    ("/?part=chapter-5", 3, "5,2", "4,2"),
    ("/?part=chapter-6", 6, "3,1", "3,2"),
  )

  tab = open_tab(address)
  tab.click(css(".book li:nth-child({claim_number}) button"))
  region = tab.bounding_box(css(".region"))
  shaded = [inside, outside].map(square => {
    box = tab.bounding_box(css("[data-square=\"{square}\"]"))
    region.x < box.x + box.width / 2.0 < region.x + region.width
      and region.y < box.y + box.height / 2.0 < region.y + region.height
  })

  expect shaded == [true, false]
}

test "a claim's rings follow the grid, and take the colour of its verdict" {
  tab = open_tab("/")
  tab.click(css(".book li:nth-child(3) button"))
  expect tab.count(css(".rings:not(.true) .ring")) == 7
  write(tab, "3 Across, BLUES", "wheel")
  expect tab.count(css(".ring")) == 1 and tab.count(css(".rings.true .ring")) == 1
}

// The squares inside each ring, worked out from where the ring is drawn. A square is 60 units wide.
fn ringed(tab: BrowserTab) -> List<List<Square>> {
  var rings = List<List<Square>>()
  for number in 1..=tab.count(css(".ring")) {
    ring = css(".ring:nth-child({number})")
    if tab.attribute(ring, "transform") is some(shift) {
      at = shift.trim_prefix("translate(").trim_suffix(")").words().list().map(units)
      rings.push([Square { row: at[1] / 60, column: at[0] / 60 }])
      continue
    }

    box = ["x", "y", "width", "height"].map(name => units(tab.attribute(ring, name) else ""))
    var inside = List<Square>()
    for row in box[1] / 60..=(box[1] + box[3]) / 60 {
      for column in box[0] / 60..=(box[0] + box[2]) / 60 { inside.push(Square { row, column }) }
    }

    rings.push(inside)
  }

  rings
}

fn units(text: Str) -> Int { text.to_int() else panic("it isn't a number") }

test "every claim shows its own verdict, note and rings, before and after each change" {
  set_time_limit(120s)
  parts = parts_with_every_claim()
  part = parts[each(0..parts.size)]
  puzzle = part.open().puzzle
  tab = open_tab("/?part={part.key()}")
  for turn, grid in puzzle.route.grids {
    findings = puzzle.book.map(statement => statement.check(grid))
    expect tab.texts(css(".verdict")).map(verdict => verdict == "True")
      == findings.map(finding => finding.is_true)
    for at, finding in findings {
      tab.hover(css(".book li:nth-child({at + 1}) button"))
      expect ringed(tab)
        == finding.entries.map(entry => entry.slot.squares())
          + finding.squares.map(square => [square].list())
      expect tab.texts(css(".note"))[at] == wording.note_under(puzzle.book[at], finding, grid)
    }

    change = puzzle.route.changes.get(turn) else break
    write_change(tab, grid, change)
  }
}

type Asking = pointer | mouse | keyboard

test "a claim that's asked for its evidence rings it, whatever the player did before" {
  set_time_limit(120s)
  asking = each(Asking.pointer, Asking.mouse, Asking.keyboard)
  var rng = random.new(Int(asking))
  tab = open_tab("/")
  tab.click("1 Across, HAZE")
  no_animal = css(".book li:nth-child(2) button")
  ewe = List.filled_by(3, row => Square { row, column: 3 })
  for _ in 0..20 {
    done = fidget(tab, edit rng)
    match asking {
      :pointer => tab.hover(no_animal)
      :mouse => tab.click(no_animal)
      :keyboard => tab.press_in(no_animal, "enter")
    }

    expect (done, ringed(tab), tab.count(css(".pencil"))) == (done, [ewe], 0)

    // This lets it go again, so that the next press pins it.
    if asking != :pointer { tab.press_in(no_animal, "enter") }
    tab.hover(css("h1"))
  }
}
