// Works out what the player might do next. Following the hints always ends in a win.
import ./fitting { all_moves }
import ./grid { Entry, Grid }
import ./puzzle { Puzzle, agrees, count_false }
import ./statement { Statement }
import ./trail { Trail }

pub type Hint = write(Entry) | undo(changes: Int) | publish

// How many of the most promising changes are tried as the first of two.
const openings_tried = 12

// It keeps to the player's own line if the end of that is in sight, and otherwise steers them
// along the historian's route, or back to it.
pub fn hint_for(puzzle: Puzzle, trail: Trail) -> Hint {
  if agrees(puzzle.book, trail.latest()) { return :publish }
  if start_of_quick_win(puzzle.book, trail.latest()) is some(change) { return :write(change) }
  if place_on_route(puzzle, trail.latest()) is some(at) { return :write(puzzle.route.changes[at]) }
  last_on_route = trail.grids.find_last_where(grid => place_on_route(puzzle, grid) is not none)
  :undo(trail.changes.size - (last_on_route else 0))
}

fn place_on_route(puzzle: Puzzle, grid: Grid) -> Int? {
  puzzle.route.grids.find_last_where(other => other.entries == grid.entries)
}

// A change that wins, or else one after which another does.
fn start_of_quick_win(book: [Statement], grid: Grid) -> Entry? {
  moves = all_moves(grid)
  var ranked = List.filled_by(moves.size, at => (count_false(book, moves[at].after), at))
  ranked.sort()
  for (still_false, at) in ranked.first_items(openings_tried) {
    if still_false == 0 or all_moves(moves[at].after).any(move => agrees(book, move.after)) {
      return moves[at].change
    }
  }

  none
}
