import ./samples { entry_in, grid_of, sample_rows, slot_named }

test "a replay stops at the first change that isn't legal" {
  start = grid_of(sample_rows)
  changes = ["COT", "BAG", "CUT"].map(word => entry_in(start, "1 Across", word))
  trail = Trail.replay(start, changes)
  expect trail.changes == changes[..1]
  expect trail.latest().word_at(slot_named(start, "1 Across")) == "COT"
}

test "the knock-ons are the crossing words that changed" {
  start = grid_of(sample_rows)
  car = entry_in(start, "1 Across", "CAR")
  expect knock_ons(start, car, start.with_entry(car))
    == [Revision { was: "TOE", now: entry_in(start, "2 Down", "ROE") }]
  cot = entry_in(start, "1 Across", "COT")
  expect knock_ons(start, cot, start.with_entry(cot)).is_empty()
}

test "a refused change leaves the trail as it was, and the next legal one is still taken" {
  start = grid_of(sample_rows)
  var trail = Trail.replay(start, [entry_in(start, "1 Across", "CAR")])
  before = copy trail
  expect trail.add(entry_in(start, "1 Across", "CAR")) fails Refusal.unchanged
  expect trail == before
  trail.add(entry_in(start, "1 Across", "CAT"))
  expect trail.changes.size == 2 and trail.latest().entries == start.entries
}
