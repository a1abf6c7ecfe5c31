// A crossword, and a book that disagrees with it but can be satisfied.
import ./grid { Entry, Grid }
import ./statement { Statement, same_verdict }
import ./trail { Trail, keep_step }

pub type Puzzle {
  pub readonly book: List<Statement>,
  // This leads from the crossword as it was found to the one that the book was written from.
  pub readonly route: Trail,
}
  claim every statement in @book { statement.holds(@route.latest()) }
  claim @book.count(statement => not statement.holds(@route.start())) >= 3

const min_false_at_start = 3

pub fn Puzzle.of(book: [Statement], route: Trail) -> Puzzle? {
  claim if result is some(puzzle) { puzzle.book == book and puzzle.route == route }
  claim (result is not none)
    == (agrees(book, route.latest()) and count_false(book, route.start()) >= 3)

  if not agrees(book, route.latest()) { return none }
  if count_false(book, route.start()) < min_false_at_start { return none }
  Puzzle { book, route }
}

pub fn Puzzle.start(self) -> read Grid { @route.start() }

// How many changes are known to be enough. There may be a shorter way.
pub fn Puzzle.par(self) -> Int { @route.changes.size }

// This is what it takes to win.
pub fn agrees(book: [Statement], grid: Grid) -> Bool {
  claim result == every statement in book { statement.holds(grid) }

  book.all(statement => statement.check(grid).is_true)
}

pub fn count_false(book: [Statement], grid: Grid) -> Int {
  claim result == book.count(statement => not statement.holds(grid))

  book.count(statement => not statement.check(grid).is_true)
}

// A puzzle, and a history that wins it. The published page can't be drawn without one.
pub type Win { pub readonly puzzle: Puzzle, pub readonly trail: Trail }
  claim @trail.start() == @puzzle.start()
  claim every statement in @puzzle.book { statement.holds(@trail.latest()) }

pub fn Win.of(puzzle: Puzzle, trail: Trail) -> Win? {
  claim (result is not none)
    == (trail.start() == puzzle.start() and agrees(puzzle.book, trail.latest()))
  claim if result is some(win) {
    identical(win.puzzle, puzzle) and identical(win.trail, trail)
  }

  // If these changes have ever won the puzzle, they win it now.
  claim every win: Win {
    if is_replay_of(win, puzzle, trail) { result is not none }
  }

  prove every win: Win {
    if is_replay_of(win, puzzle, trail) {
      every statement in puzzle.book { statement.holds(trail.latest()) }
    }
  } by {
    same_changes_win(win, trail)
  }

  if not agrees(puzzle.book, trail.latest()) or trail.start() != puzzle.start() { return none }
  Win { puzzle, trail }
}

spec fn is_replay_of(win: Win, puzzle: Puzzle, trail: Trail) -> Bool {
  identical(win.puzzle, puzzle)
    and trail.start() == puzzle.start()
    and trail.changes == win.trail.changes
}

// Whether a history wins depends only on its changes, so a win is still one when it's replayed.
proof fn same_changes_win(win: Win, trail: Trail) {
  require trail.start() == win.puzzle.start() and trail.changes == win.trail.changes
  claim every statement in win.puzzle.book { statement.holds(trail.latest()) }

  keep_step(win.trail, trail, trail.changes.size)
  prove every statement in win.puzzle.book { statement.holds(trail.latest()) } by {
    same_verdict(statement, win.trail.latest(), trail.latest())
  }
}

// Nobody is handed a puzzle that's won already, or one that's out of reach.
pub proof fn is_worth_playing(puzzle: Puzzle) {
  claim not agrees(puzzle.book, puzzle.start())
  claim agrees(puzzle.book, puzzle.route.latest()) and puzzle.par() >= 1
}
