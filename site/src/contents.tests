import ./fitting
import ./puzzle { agrees }
import ./wording

test "the first chapter is the book of the brief" {
  puzzle = Part.chapter(1).open().puzzle
  expect puzzle.book.map(statement => wording.sentence(statement, puzzle.start().shape)) == [
    "There were exactly four Es.",
    "No animal stood in the north.",
    "The longest word came last alphabetically.",
  ]
}

test "each chapter has the par that was found for it" {
  expect chapters.size == chapter_count
  expect chapters.map(chapter => chapter.puzzle.par()) == [3, 3, 4, 3, 4, 4, 5, 5]
}

test "no chapter is won in one change, or before its route ends" {
  for chapter in chapters {
    puzzle = chapter.puzzle
    expect not fitting.all_moves(puzzle.start()).any(move => agrees(puzzle.book, move.after))
    expect puzzle.route.grids.count(grid => agrees(puzzle.book, grid)) == 1
  }
}

test "the appendices follow the chapters, and never run out" {
  expect Part.chapter(3).next().heading() == "Chapter IV"
  expect Part.chapter(8).next().heading() == "Appendix 1"
  expect Part.appendix(41).next().heading() == "Appendix 42"
  expect Part.appendix(9999).next().heading() == "Appendix 1"
}

test "a part is found again by its key" (part: Part) { expect Part.from_key(part.key()) == part }

test "a key that names no part is refused" {
  key = each("", "chapter", "chapter-", "chapter-0", "chapter-9", "appendix-10000", "index-1")
  expect Part.from_key(key) is none
}

// Such a claim could never come true if two words tied.
test "a chapter speaks of the longest word only if it has just one" {
  for chapter in chapters {
    if chapter.puzzle.book.any(statement => statement is :longest_last | :longest_first) {
      lengths = chapter.puzzle.start().shape.slots.map(slot => slot.length)
      expect lengths.count(length => lengths.max() == length) == 1
    }
  }
}
