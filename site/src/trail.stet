// A crossword's history: the grid as it was found, and as it stood after each change.
import ./grid { Entry, Grid, Refusal, is_change }

pub type Trail { pub readonly grids: List<Grid>, pub readonly changes: List<Entry> }
  // Each grid comes from the one before it by a legal change.
  claim @grids.size == @changes.size + 1
  claim every at in 0..@changes.size { is_change(@grids[at], @changes[at], @grids[at + 1]) }

pub fn Trail.new(start: Grid) -> Trail { Trail { grids: [start], changes: [] } }

// Makes the changes in order, and stops at the first that isn't legal.
pub fn Trail.replay(start: Grid, changes: [Entry]) -> Trail {
  claim result.start() == start
  claim result.changes.size <= changes.size and result.changes == changes[..result.changes.size]

  var trail = Trail(start)
  for change in changes {
    trail.add(change) catch _ { break }
  }

  trail
}

pub fn Trail.start(self) -> read Grid { @grids[0] }

pub fn Trail.latest(self) -> read Grid { @grids[@changes.size] }

pub fn Trail.add(edit self, change: Entry) fails Refusal {
  claim if fails { identical(self, old self) }
  claim if succeeds {
    @changes == old @changes + [change] and @grids[..@changes.size] == old @grids
  }

  @grids.push(@latest().with_entry(change))
  @changes.push(change)
}

// A word that a change replaced, with what replaced it.
pub data Revision { was: Text, now: Entry }

// The crossing words that are altered when `change` turns `before` into `after`.
pub fn knock_ons(before: Grid, change: Entry, after: Grid) -> List<Revision> {
  after.entries
    .filter(entry => entry.slot != change.slot and entry.word != before.word_at(entry.slot))
    .map(entry => Revision { was: before.word_at(entry.slot), now: entry })
}
