// Works out what the player might do next. Following the hints always ends in a win.
import ./fitting { all_moves }
import ./grid { Entry, Grid }
import ./puzzle { Puzzle, agrees, count_false }
import ./statement { Statement }
import ./trail { Trail }

pub type Hint = write(Entry) | undo(changes: Int) | publish

// How many of the most promising changes are tried as the first of two.
const openings_tried = 12

// It keeps to the player's own line if the end of that is in sight, and otherwise steers them
// along the historian's route, in any order that wins, or back to it.
pub fn hint_for(puzzle: Puzzle, trail: Trail) -> Hint {
  if agrees(puzzle.book, trail.latest()) { return :publish }
  if start_of_quick_win(puzzle.book, trail.latest()) is some(change) { return :write(change) }
  routes = winning_orders(puzzle.book, Trail(puzzle.start()), puzzle.route.changes)
  if way_on(routes, trail.latest()) is some(changes) { return :write(changes[0]) }
  last_on_route = trail.grids.find_last_where(grid => way_on(routes, grid) is not none)
  :undo(trail.changes.size - (last_on_route else 0))
}

// Every way to win from `trail` by making some of the `rest`, once each. Their own order comes
// first. A route has at most five changes, so there are few orders to try.
fn winning_orders(book: [Statement], trail: Trail, rest: [Entry]) -> List<Trail> {
  var routes = List<Trail>()
  if agrees(book, trail.latest()) { routes.push(trail) }
  for change in rest {
    var longer = trail
    longer.add(change) catch _ { continue }
    routes += winning_orders(book, longer, rest.filter(other => other != change))
  }

  routes
}

// What's left of the route that has come furthest by this grid. So each hint leads further along
// than the last, and they can't go round in circles.
fn way_on(routes: [Trail], grid: Grid) -> List<Entry>? {
  places = routes.filter_map(route => {
    at = try route.grids.find_last_where(other => other.entries == grid.entries)
    (at, route.changes[at..].list())
  })

  places.max_by(place => place.0)?.1
}

// A change that wins, or else one after which another does.
fn start_of_quick_win(book: [Statement], grid: Grid) -> Entry? {
  moves = all_moves(grid)
  var ranked = List.filled_by(moves.size, at => (count_false(book, moves[at].after), at))
  ranked.sort()
  for (still_false, at) in ranked.first_items(openings_tried) {
    if still_false == 0 or all_moves(moves[at].after).any(move => agrees(book, move.after)) {
      return moves[at].change
    }
  }

  none
}
