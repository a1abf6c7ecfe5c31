// A crossword's history: the grid as it was found, and as it stood after each change.
import ./grid { Entry, Grid, Refusal, is_alike, is_change, is_legal, same_change }

pub type Trail { pub readonly grids: List<Grid>, pub readonly changes: List<Entry> }
  // Each grid comes from the one before it by a legal change.
  claim @grids.size == @changes.size + 1
  claim every at in 0..@changes.size { is_change(@grids[at], @changes[at], @grids[at + 1]) }

pub fn Trail.new(start: Grid) -> Trail { Trail { grids: [start], changes: [] } }

// Makes the changes in order, and stops at the first that isn't legal.
pub fn Trail.replay(start: Grid, changes: [Entry]) -> Trail {
  claim identical(result.start(), start)
  claim result.changes.size <= changes.size and result.changes == changes[..result.changes.size]

  // It never stops at a change that's legal.
  claim if changes.get(result.changes.size) is some(dropped) {
    every after: Grid { not is_change(result.latest(), dropped, after) }
  }

  var trail = Trail(start)
  for change in changes {
    trail.add(change) catch _ { break }
  }

  trail
}

pub fn Trail.start(self) -> read Grid { @grids[0] }

pub fn Trail.latest(self) -> read Grid { @grids[@changes.size] }

pub fn Trail.add(edit self, change: Entry) fails Refusal {
  claim if fails { identical(self, old self) }
  claim if succeeds {
    @changes == old @changes + [change] and identical(@grids[..@changes.size], old @grids)
  }

  // No legal change is refused.
  claim every after: Grid {
    if is_change(old @latest(), change, after) { succeeds }
  }

  @grids.push(@latest().with_entry(change))
  @changes.push(change)
}

// Takes back the last change, if there is one.
pub fn Trail.undo(edit self) {
  claim @changes.size == max(old @changes.size - 1, 0)
  claim @changes == (old @changes)[..@changes.size]
    and identical(@grids, (old @grids)[..@grids.size])

  if @changes.pop() is not none { _ = @grids.pop() }
}

// A later change that stands in the way of a retraction, and why it would be refused without it.
pub data Dependent { at: Int, refusal: Refusal }

// The history as if the change at `retracted` had never been made. No other change is ever dropped,
// so this fails at the first that would no longer be legal.
pub fn Trail.without(self, retracted: Int) -> Trail fails Dependent {
  require 0 <= retracted < @changes.size
  spec remaining = @changes[..retracted] + @changes[retracted + 1..]
  claim if succeeds {
    identical(result.start(), @start()) and result.changes == remaining
  }

  // It's never refused if the remaining changes could have been made.
  claim every other: Trail {
    if other.start() == @start() and other.changes == remaining { succeeds }
  }

  // The change that it blames is a later one, and the first that couldn't be made.
  claim if fails Dependent { at, .. } {
    retracted < at < @changes.size and any before: Trail {
      identical(before.start(), @start())
        and before.changes == remaining[..at - 1]
        and not is_legal(before.latest(), @changes[at])
    }
  }

  var trail = Trail(@start())
  for at, change in @changes {
    invariant trail.changes == remaining[..if at <= retracted { at } else { at - 1 }]

    if at == retracted { continue }
    prove if at < retracted { is_legal(trail.latest(), change) } by { can_follow(self, trail) }
    prove every other: Trail {
      if other.start() == @start() and other.changes == remaining {
        is_legal(trail.latest(), change)
      }
    } by {
      can_follow(other, trail)
    }

    trail.add(change) catch refusal { fail Dependent { at, refusal } }
  }

  trail
}

// Only the changes are saved, and they're enough: replaying a history's changes loses none of them,
// and ends at the same letters.
pub proof fn replay_restores(played: Trail) {
  spec restored = Trail.replay(played.start(), played.changes)
  claim restored.changes == played.changes
  claim is_alike(restored.latest(), played.latest())

  keep_step(played, restored, restored.changes.size)
  if restored.changes.size < played.changes.size { can_follow(played, restored) }
}

// A history that has made the first few changes of another can make its next.
proof fn can_follow(ahead: Trail, behind: Trail) {
  spec at = behind.changes.size

  require ahead.start() == behind.start()
  require at < ahead.changes.size and behind.changes == ahead.changes[..at]

  claim is_change(behind.latest(), ahead.changes[at], ahead.grids[at + 1])

  keep_step(ahead, behind, at)
  same_change(ahead.grids[at], behind.latest(), ahead.changes[at], ahead.grids[at + 1])
}

// Two histories that begin with the same grid and the same changes have the same letters.
pub proof fn keep_step(one: Trail, other: Trail, count: Int) {
  require 0 <= count <= one.changes.size and count <= other.changes.size
  require one.start() == other.start() and one.changes[..count] == other.changes[..count]
  claim is_alike(one.grids[count], other.grids[count])

  if count > 0 {
    spec at = count - 1
    keep_step(one, other, at)
    same_change(one.grids[at], other.grids[at], one.changes[at], one.grids[count])
  }
}

// A word that a change replaced, with what replaced it.
pub data Revision { was: Text, now: Entry }

// The crossing words that are altered when `change` turns `before` into `after`.
pub fn knock_ons(before: Grid, change: Entry, after: Grid) -> List<Revision> {
  claim are_knock_ons(result, before, change, after)

  after.entries
    .filter(entry => entry.slot != change.slot and entry.word != before.word_at(entry.slot))
    .map(entry => Revision { was: before.word_at(entry.slot), now: entry })
}

// Whether these are all the other words that were altered, each as it was and as it became.
pub spec fn are_knock_ons(revisions: [Revision], before: Grid, change: Entry, after: Grid) -> Bool {
  every revision: Revision {
    revisions.has(revision)
      == (after.entries.has(revision.now)
        and revision.now.slot != change.slot
        and revision.was == before.word_at(revision.now.slot)
        and revision.was != revision.now.word)
  }
}
