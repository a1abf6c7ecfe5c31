import ./lexicon
import ./samples { entry_in, grid_of, picture_of, random_game, sample_rows, slot_named, trail_of }

test "a replay stops at the first change that isn't legal" {
  start = grid_of(sample_rows)
  changes = ["COT", "BAG", "CUT"].map(word => entry_in(start, "1 Across", word))
  trail = Trail.replay(start, changes)
  expect trail.changes == changes[..1]
  expect trail.latest().word_at(slot_named(start, "1 Across")) == "COT"
}

test "the knock-ons are the crossing words that changed" {
  start = grid_of(sample_rows)
  car = entry_in(start, "1 Across", "CAR")
  expect knock_ons(start, car, start.with_entry(car))
    == [Revision { was: "TOE", now: entry_in(start, "2 Down", "ROE") }]
  cot = entry_in(start, "1 Across", "COT")
  expect knock_ons(start, cot, start.with_entry(cot)).is_empty()
}

test "a refused change leaves the trail as it was, and the next legal one is still taken" {
  start = grid_of(sample_rows)
  var trail = Trail.replay(start, [entry_in(start, "1 Across", "CAR")])
  before = copy trail
  expect trail.add(entry_in(start, "1 Across", "CAR")) fails Refusal.unchanged
  expect trail == before
  trail.add(entry_in(start, "1 Across", "CAT"))
  expect trail.changes.size == 2 and trail.latest().entries == start.entries
}

test "a change that's retracted takes its knock-ons with it, and the others stay" {
  trail = trail_of(:chapter(5), [("8 Across", "OWL"), ("1 Across", "CAB"), ("3 Across", "BILL")])
  expect trail.without(1) == trail_of(:chapter(5), [("8 Across", "OWL"), ("3 Across", "BILL")])
  expect trail.without(1).latest().word_at(slot_named(trail.start(), "1 Down")) == "SHIP"
}

test "a change can't be retracted if a later one would spoil, repeat or change nothing" {
  spoiling = trail_of(:chapter(5), [("8 Across", "OWL"), ("1 Across", "CAB"), ("6 Down", "ROSE")])
  expect spoiling.without(0) fails Dependent { at: 2, refusal: :spoils(_) }
  repeating = trail_of(:chapter(5), [("6 Down", "RAIL"), ("7 Across", "REEL")])
  expect repeating.without(0) fails Dependent { at: 1, refusal: :repeated("REEL") }
  writing_back =
    trail_of(:chapter(5), [("8 Across", "OWL"), ("8 Across", "EEL"), ("1 Across", "CAB")])
  expect writing_back.without(0) fails Dependent { at: 1, refusal: :unchanged }
}

// A plain model: writes over the picture, and returns whether that's a legal change.
fn write_plainly(edit rows: List<List<u8>>, start: Grid, change: Entry) -> Bool {
  before = copy rows
  for at, square in change.slot.squares() { rows[square.row][square.column] = change.word[at] }
  words = start.shape.slots.map(slot => {
    slot.squares().map(square => rows[square.row][square.column]).utf8_lossy()
  })

  rows != before and words.all(word => lexicon.is_listed(word)) and Set.of(words).size == words.size
}

test "a retraction is the other changes made again, or names the first that can't be" (seed: u16) {
  trail = random_game(seed)
  for retracted in 0..trail.changes.size {
    var rows = picture_of(trail.start()).map(row => row.into_bytes()), stuck: Int? = none
    for at, change in trail.changes {
      if at != retracted and stuck is none and not write_plainly(edit rows, trail.start(), change) {
        stuck = at
      }
    }

    left = trail.without(retracted) catch dependent {
      expect stuck == dependent.at
      continue
    }

    expect stuck is none and picture_of(left.latest()) == rows.map(row => row.utf8_lossy())
    expect left.changes == trail.changes[..retracted] + trail.changes[retracted + 1..]
  }
}
