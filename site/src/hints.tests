import random
import ./contents { Part }
import ./samples { entry_in }

// Returns the trail at which the hints say to publish.
fn follow_hints(puzzle: Puzzle, take trail: Trail) -> Trail {
  for _ in 0..puzzle.par() + 3 {
    match hint_for(puzzle, trail) {
      :publish => return trail
      :write(change) => trail.add(change)
      :undo(count) =>
        trail = Trail.replay(trail.start(), trail.changes[..trail.changes.size - count])
    }
  }

  panic("the hints go round in circles")
}

test "from the start, the hints win each chapter in par" {
  puzzle = Part.chapter(each(1..=8)).open().puzzle
  won = follow_hints(puzzle, Trail(puzzle.start()))
  expect agrees(puzzle.book, won.latest()) and won.changes.size == puzzle.par()
}

test "the hints win from wherever the player has wandered" {
  seed = each(1..=30)
  var rng = random.new(seed)
  puzzle = Part.appendix(seed).open().puzzle
  var trail = Trail(puzzle.start())
  for _ in 0..1 + seed % 6 {
    trail.add((rng.choice(all_moves(trail.latest())) else panic("there's no move")).change)
  }

  expect agrees(puzzle.book, follow_hints(puzzle, trail).latest())
}

test "a player who is one change from a win of their own is told that change" {
  puzzle = Part.chapter(1).open().puzzle
  start = puzzle.start()
  trail =
    Trail.replay(start, [entry_in(start, "3 Across", "WHEEL"), entry_in(start, "2 Down", "EYE")])
  :write(change) = hint_for(puzzle, trail) else panic("it should be a word")
  expect agrees(puzzle.book, trail.latest().with_entry(change))
}
