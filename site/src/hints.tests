import random
import ./contents { Part }
import ./samples { entry_in, part_numbered }

// Returns the trail at which the hints say to publish.
fn follow_hints(puzzle: Puzzle, take trail: Trail) -> Trail {
  for _ in 0..puzzle.par() + 3 {
    match hint_for(puzzle, trail) {
      :publish => return trail
      :write(change) => trail.add(change)
      :undo(count) =>
        trail = Trail.replay(trail.start(), trail.changes[..trail.changes.size - count])
    }
  }

  panic("the hints go round in circles")
}

test "from the start, the hints win each chapter in par" {
  puzzle = Part.chapter(each(1..=8)).open().puzzle
  won = follow_hints(puzzle, Trail(puzzle.start()))
  expect agrees(puzzle.book, won.latest()) and won.changes.size == puzzle.par()
}

test "the hints win from wherever the player has wandered" {
  seed = each(1..=30)
  var rng = random.new(seed)
  puzzle = Part.appendix(seed).open().puzzle
  var trail = Trail(puzzle.start())
  for _ in 0..1 + seed % 6 {
    trail.add((rng.choice(all_moves(trail.latest())) else panic("there's no move")).change)
  }

  expect agrees(puzzle.book, follow_hints(puzzle, trail).latest())
}

test "a player who is one change from a win of their own is told that change" {
  puzzle = Part.chapter(1).open().puzzle
  start = puzzle.start()
  trail =
    Trail.replay(start, [entry_in(start, "3 Across", "WHEEL"), entry_in(start, "2 Down", "EYE")])
  :write(change) = hint_for(puzzle, trail) else panic("it should be a word")
  expect agrees(puzzle.book, trail.latest().with_entry(change))
}

fn orders_of(changes: [Entry]) -> List<List<Entry>> {
  if changes.is_empty() { return [[]] }
  changes.flat_map(first => {
    orders_of(changes.filter(other => other != first)).map(rest => [first].list() + rest)
  })
}

// Each list of changes that leaves the player on her route, short of its end. It tries every order.
fn beginnings(puzzle: Puzzle) -> List<List<Entry>> {
  var found = List<List<Entry>>()
  for order in orders_of(puzzle.route.changes) {
    trail = Trail.replay(puzzle.start(), order)
    if trail.changes != order or not agrees(puzzle.book, trail.latest()) { continue }
    for made in 0..order.size {
      if not found.has(order[..made].list()) { found.push(order[..made].list()) }
    }
  }

  found
}

test "from anywhere on her route, she never says to undo, and her hints win in par" {
  set_time_limit(120s)
  puzzle = part_numbered(each(1..=24)).open().puzzle
  for made in beginnings(puzzle) {
    var trail = Trail.replay(puzzle.start(), made)
    while not agrees(puzzle.book, trail.latest()) {
      hint = hint_for(puzzle, trail)
      expect hint is :write(_) and trail.changes.size < puzzle.par()
      if hint is :write(change) { trail.add(change) }
    }
  }
}

test "a player who strays is sent back to where they were last on her route, and then wins" {
  set_time_limit(120s)
  number = each(1..=24)
  var rng = random.new(number)
  puzzle = part_numbered(number).open().puzzle
  on_route = beginnings(puzzle)
  for made in on_route {
    var trail = Trail.replay(puzzle.start(), made)
    for _ in 0..1 + rng.below(2) {
      strays = all_moves(trail.latest()).filter(move => not puzzle.route.changes.has(move.change))
      trail.add((rng.choice(strays) else panic("there's no move")).change)
    }

    // The first stray may have led to one of her grids, as by writing an old word back.
    is_hers = on_route.any(other => {
      Trail.replay(puzzle.start(), other).latest().entries == trail.grids[made.size + 1].entries
    })

    if hint_for(puzzle, trail) is :undo(count) {
      expect trail.changes.size - count == if is_hers { made.size + 1 } else { made.size }
    }

    expect agrees(puzzle.book, follow_hints(puzzle, trail).latest())
  }
}

test "a detour that ends at one of her grids doesn't have to be undone" {
  puzzle = Part.chapter(5).open().puzzle
  start = puzzle.start()
  var trail = Trail(start)
  for (name, word) in [("8 Across", "OWL"), ("8 Across", "EEL"), ("3 Across", "BILL")] {
    trail.add(entry_in(start, name, word))
    expect (hint_for(puzzle, trail) is :write(_)) == (word != "OWL")
  }

  trail.add(entry_in(start, "8 Across", "AIL"))
  expect hint_for(puzzle, trail) == :undo(1)
}
