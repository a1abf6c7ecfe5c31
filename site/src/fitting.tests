import random
import ./samples { grid_of, sample_rows, slot_named }
import ./setter

test "the words that fit include those that alter a crossing" {
  grid = grid_of(sample_rows)
  words = moves_in(grid, slot_named(grid, "1 Across")).map(move => move.change.word)
  expect words == ["CAD", "CAR", "COD", "COT", "COW", "CUD", "CUR", "CUT"]
}

test "spoiled crossings are counted" {
  grid = grid_of(sample_rows)
  crossings = Crossings.of(grid, slot_named(grid, "1 Across"))
  expect ["CAR", "BAT", "BAG"].map(word => crossings.count_spoiled_by(word)) == [0, 1, 2]
}

test "the moves are just those that trying every word would find" {
  var rng = random.new(1)
  for pattern in setter.patterns {
    grid = setter.set_crossword(pattern, edit rng)
    var expected = List<Entry>()
    for slot in grid.shape.slots {
      for word in lexicon.words_of_length(slot.length) {
        _ = grid.with_entry(Entry { slot, word }) catch _ { continue }
        expected.push(Entry { slot, word })
      }
    }

    expect all_moves(grid).map(move => move.change) == expected
  }
}
