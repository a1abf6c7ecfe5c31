// What the book would say if a word were written.
import ./fitting { moves_in }
import ./grid { Entry, Grid, is_change }
import ./puzzle { agrees }
import ./shape { Slot }
import ./statement { Statement }
import ./wording

// All that the book says about how one claim stands: its stamp, and the note under it.
pub data Ruling { is_true: Bool, note: Text }

// `rulings` has an item for each claim, which is none if the claim would read as it does now.
pub data Forecast { rulings: List<Ruling?>, wins: Bool }

// The book is printed from this, and so are the forecasts.
pub fn ruling_on(statement: Statement, grid: Grid) -> Ruling {
  finding = statement.check(grid)
  Ruling { is_true: finding.is_true, note: wording.remark(statement, finding, grid) }
}

// A word that's blocked has no forecast.
pub fn Forecast.of(book: [Statement], grid: Grid, change: Entry) -> Forecast? {
  after = grid.with_entry(change) catch _ { return none }
  rulings = book.map(statement => {
    ruling = ruling_on(statement, after)
    if ruling == ruling_on(statement, grid) { none } else { some(ruling) }
  })

  Forecast { rulings, wins: agrees(book, after) }
}

// For each claim, the longest note that any word in this slot could forecast.
pub fn longest_notes(book: [Statement], grid: Grid, slot: Slot) -> List<Text> {
  moves = moves_in(grid, slot)
  book.map(statement => {
    present = ruling_on(statement, grid)
    changed = moves.map(move => ruling_on(statement, move.after)).filter(ruling => ruling != present)
    changed.max_by(ruling => ruling.note.size)?.note else ""
  })
}
