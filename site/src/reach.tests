import random { Rng }
import ./contents { Part }
import ./fitting { all_moves, moves_in }
import ./grid { Refusal }
import ./lookahead { not_ruled_out }
import ./samples { entry_in, slot_named }
import ./setter
import ./spoiling { slots_spoiled_by }

fn described(grid: Grid, name: Str) -> List<Text> {
  words_within_reach(grid, slot_named(grid, name)).map(reach => {
    "{reach.word} by {reach.spoiled.map(slot => grid.shape.name_of(slot)).join(", ")}"
  })
}

test "the words within reach that spoil fewest come first, and each names its crossings" {
  expect described(Part.chapter(5).open().puzzle.start(), "5 Across") == [
    "FEATHER by 1 Down",
    "HEATHER by 1 Down",
    "LEATHER by 1 Down",
    "TEACHER by 1 Down",
    "WEATHER by 1 Down",
    "BROTHER by 1 Down, 4 Down",
  ]
}

test "a word that spoils nothing, and only repeats another, isn't within reach" {
  grid = Part.chapter(5).open().puzzle.start()
  expect grid.with_entry(entry_in(grid, "7 Across", "REEL")) fails Refusal.repeated("REEL")
  expect not described(grid, "7 Across").any(line => line.starts_with("REEL"))
}

// The rest is a plain model, which knows only what `with_entry` says.
fn spoiled_by_refusal(grid: Grid, aim: Entry) -> List<Slot> {
  _ = grid.with_entry(aim) catch refusal {
    :spoils(entries) = refusal else return []
    return entries
      .map(entry => entry.slot)
      .sorted_by(slot => grid.shape.number_at(slot.square(0)) else 0)
  }

  []
}

pub fn plainly_reaches(grid: Grid, aim: Entry, crossings: [Slot]) -> Bool {
  next = crossings.first() else {
    _ = grid.with_entry(aim) catch _ { return grid.word_at(aim.slot) == aim.word }
    return true
  }

  // No later step alters this crossing, so there's no use in going on while it's still spoiled.
  moves_in(grid, next).any(move => {
    not spoiled_by_refusal(move.after, aim).has(next)
      and plainly_reaches(move.after, aim, crossings[1..])
  })
}

// A crossword of the pattern that's been played on, since play makes crossings that are looser.
pub fn played_grid(pattern: Int, edit rng: Rng) -> Grid {
  var grid = setter.set_crossword(setter.patterns[pattern], edit rng)
  for _ in 0..4 {
    moves = all_moves(grid)
    grid = moves[rng.below(moves.size)].after
  }

  grid
}

test "the words within reach are those that trying every change finds" {
  set_time_limit(120s)
  pattern = each(0..setter.patterns.size)
  var rng = random.new(pattern)
  grid = played_grid(pattern, edit rng)
  for slot in grid.shape.slots {
    found = words_within_reach(grid, slot)
    for word in words_of_length(slot.length) {
      aim = Entry { slot, word }
      spoiled = spoiled_by_refusal(grid, aim)
      is_in_reach = not spoiled.is_empty() and plainly_reaches(grid, aim, spoiled)
      expect (aim, found.filter(reach => reach.word == word).map(reach => reach.spoiled))
        == (aim, [spoiled].filter(_ => is_in_reach))
    }
  }
}

test "a word is out of reach if its last crossing could only end as a repeat" {
  // WHIP can become WASH, but that turns RASP into RASH, and TRAWLER would then make a second one.
  grid = Part.appendix(2808).open().puzzle.start()
  aim = entry_in(grid, "4 Across", "TRAWLER")
  spoiled = slots_spoiled_by(grid, aim)
  expect spoiled.size == 4
    and not_ruled_out(grid, aim.slot, [aim.word], spoiled[3], spoiled).is_empty()
  expect not plainly_reaches(grid, aim, spoiled)
}
