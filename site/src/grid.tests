import ./samples { entry_in, grid_of, sample_rows }

fn words_after(name: Str, word: Str) -> List<Text> {
  grid = grid_of(sample_rows)
  after = grid.with_entry(entry_in(grid, name, word))
  after.shape.slots_in_print_order().map(slot => after.word_at(slot))
}

test "a word that keeps its crossing letters changes nothing else" {
  expect words_after("1 Across", "COT") == ["COT", "EEL", "PEAR", "CREEP", "TOE", "PALE"]
}

test "a word may turn the one that it crosses into another listed word" {
  expect words_after("1 Across", "CAR") == ["CAR", "EEL", "PEAR", "CREEP", "ROE", "PALE"]
}

test "a refusal names each crossing that would be spoiled, as it stands" {
  grid = grid_of(sample_rows)
  spoiled = [entry_in(grid, "1 Down", "CREEP"), entry_in(grid, "2 Down", "TOE")]
  expect words_after("1 Across", "BAG") fails Refusal.spoils(spoiled)
}

test "a word that's unlisted, the wrong length or already there is refused" {
  expect words_after("1 Across", "CXT") fails Refusal.unlisted
  expect words_after("1 Across", "CÉ") fails Refusal.not_plain
  expect words_after("1 Across", "COAT") fails Refusal.wrong_length
  expect words_after("1 Across", "CAT") fails Refusal.unchanged
}

test "no word may stand twice" {
  grid = grid_of(["CAT", "##A", "COP"])
  expect grid.with_entry(entry_in(grid, "3 Across", "CAT")) fails Refusal.repeated("CAT")
}

test "a word can't be written along part of a slot" {
  part = Slot { row: 0, column: 0, direction: :down, length: 3 }
  expect grid_of(sample_rows)
    .with_entry(Entry { slot: part, word: "CUE" }) fails Refusal.no_such_slot
}

test "a picture with an unlisted or repeated word isn't a grid" {
  expect Grid.of(["CAT", "##A", "COP"]) is not none
  expect Grid.of(["CAT", "##X", "COP"]) is none
  expect Grid.of(["CAT", "##A", "CAT"]) is none
}

test "a grid spells its picture, and lists its words by their numbers" {
  grid = grid_of(sample_rows)
  expect grid.shape.open_squares.map(square => u8(grid.letter_at(square)))
    == "CATPROAEEELEEPEAR".bytes
  expect grid.entries.map(entry => "{grid.shape.name_of(entry.slot)} {entry.word}") == [
    "1 Across CAT", "1 Down CREEP", "2 Down TOE", "3 Down PALE", "4 Across EEL", "5 Across PEAR",
  ]
}
