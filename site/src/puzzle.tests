import ./samples { entry_in, grid_of, sample_rows }

// CAT becomes CAR, and so TOE becomes ROE.
fn route() -> Trail {
  start = grid_of(sample_rows)
  Trail.replay(start, [entry_in(start, "1 Across", "CAR")])
}

const turned: List<Statement> = [
  :letter_count('T', 0),
  :tag_count(:vehicle, 1),
  :tag_count(:body, 0),
]

test "a book needs three claims that start false" {
  expect Puzzle.of(turned, route()) is some(puzzle) and puzzle.par() == 1
  expect Puzzle.of(turned[..2] + [:letter_count('E', 6)], route()) is none
}

test "a book has to be true at the end of its route" {
  expect Puzzle.of(turned + [:letter_count('E', 6)], route()) is not none
  expect Puzzle.of(turned + [:letter_count('E', 5)], route()) is none
}

test "a win has to begin at the puzzle's own crossword, and end with every claim true" {
  puzzle = Puzzle.of(turned, route()) else panic("it's a puzzle")
  expect Win.of(puzzle, route()) is not none
  expect Win.of(puzzle, Trail(puzzle.start())) is none
  expect Win.of(puzzle, Trail(route().latest())) is none
}
