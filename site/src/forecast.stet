// What the book would say if a word were written.
import ./fitting { moves_in }
import ./grid { Entry, Grid, is_change, is_legal }
import ./puzzle { agrees }
import ./shape { Slot }
import ./statement { Statement }
import ./wording

// All that the book says about how one claim stands: its stamp, and the note under it.
pub data Ruling { is_true: Bool, note: Text }

// `rulings` has an item for each claim, which is none if the claim would read as it does now.
pub data Forecast { rulings: List<Ruling?>, wins: Bool }

// The book is printed from this, and so are the forecasts.
pub fn ruling_on(statement: Statement, grid: Grid) -> Ruling {
  claim result.is_true == statement.holds(grid)

  finding = statement.check(grid)
  Ruling { is_true: finding.is_true, note: wording.note_under(statement, finding, grid) }
}

// A word that's blocked has no forecast.
pub fn Forecast.of(book: [Statement], grid: Grid, change: Entry) -> Forecast? {
  claim (result is not none) == is_legal(grid, change)

  // The pencil never lies.
  claim if result is some(forecast) {
    any after: Grid {
      is_change(grid, change, after) and is_borne_out(forecast, book, grid, after)
    }
  }

  after = grid.with_entry(change) catch _ { return none }
  rulings = book.map(statement => {
    ruling = ruling_on(statement, after)
    if ruling == ruling_on(statement, grid) { none } else { some(ruling) }
  })

  Forecast { rulings, wins: agrees(book, after) }
}

// Whether the book reads in `after` as was forecast in `before`, with a forecast for just those
// claims that read differently.
spec fn is_borne_out(forecast: Forecast, book: [Statement], before: Grid, after: Grid) -> Bool {
  forecast.wins == (every statement in book { statement.holds(after) })
    and forecast.rulings.size == book.size
    and every at in 0..book.size {
      (was, now) = (ruling_on(book[at], before), ruling_on(book[at], after))
      if was == now { forecast.rulings[at] is none } else { forecast.rulings[at] == now }
    }
}

// For each claim, the longest note that any word in this slot could forecast.
pub fn longest_notes(book: [Statement], grid: Grid, slot: Slot) -> List<Text> {
  moves = moves_in(grid, slot)
  book.map(statement => {
    present = ruling_on(statement, grid)
    changed =
      moves.map(move => ruling_on(statement, move.after)).filter(ruling => ruling != present)
    changed.max_by(ruling => ruling.note.size)?.note else ""
  })
}
