// A word that the player is making room for, one crossing at a time.
import ./fitting { moves_in }
import ./grid { Entry, Grid, is_change, is_legal, spoiled_slots }
import ./lexicon
import ./reach { can_reach, is_step, is_within_reach, reachable, same_step, stays_unspoiled }
import ./shape { Slot }
import ./spoiling { are_crossings, slots_spoiled_by }

// An aim only holds for its `grid`. `crossings` are those that are still to be altered.
pub type Aim {
  pub readonly entry: Entry,
  pub readonly grid: Grid,
  pub readonly crossings: List<Slot>,
}
  // However an aim was arrived at, there's still a way to it.
  claim can_reach(@grid, @entry, @crossings)
  claim are_crossings(@grid, @entry.slot, @crossings)

// It's none unless the word is within reach.
pub fn Aim.of(grid: Grid, entry: Entry) -> Aim? {
  claim (result is not none) == (grid.shape.slots.has(entry.slot) and is_within_reach(grid, entry))
  claim if result is some(aim) {
    aim.entry == entry and identical(aim.grid, grid) and aim.crossings == spoiled_slots(grid, entry)
  }

  if not grid.shape.slots.has(entry.slot) { return none }
  if not lexicon.is_listed(entry.word) or entry.word.size != entry.slot.length { return none }
  crossings = slots_spoiled_by(grid, entry)
  if crossings.is_empty() { return none }
  aim_through(grid, entry, crossings)
}

fn aim_through(grid: Grid, entry: Entry, crossings: [Slot]) -> Aim? {
  proved require are_crossings(grid, entry.slot, crossings)

  if not reachable(grid, entry.slot, [entry.word], crossings).has(entry.word) { return none }
  Aim { entry, grid, crossings }
}

// Where the next change goes.
pub fn Aim.slot(self) -> Slot { @crossings.first() else @entry.slot }

pub fn Aim.is_there(self) -> Bool { @grid.word_at(@entry.slot) == @entry.word }

// The aim once this change is made, which is none unless it's one of the `steps`.
pub fn Aim.after(self, change: Entry) -> Aim? {
  claim (result is not none) == @can_take(change)
  claim if result is some(next) {
    next.entry == @entry
      and is_change(@grid, change, next.grid)
      and next.crossings == @crossings[1..]
  }

  if @crossings.first() != change.slot { return none }
  grid = @grid.with_entry(change) catch _ { return none }
  proof same_step(@grid, @entry, @crossings, change.word, grid)
  prove if @can_take(change) { not spoiled_slots(grid, @entry).has(change.slot) } by {
    stays_unspoiled(grid, @entry, change.slot, @crossings[1..])
  }

  // No later step could mend this crossing, and the search would be slow to find that out.
  if slots_spoiled_by(grid, @entry).has(change.slot) { return none }
  aim_through(grid, @entry, @crossings[1..])
}

// The changes to the next crossing that keep the aim within reach, in alphabetical order.
pub fn Aim.steps(self) -> List<Entry> {
  claim every change: Entry { result.has(change) == @can_take(change) }

  // There's no dead end: a word is offered at each crossing, and after the last the aim can be
  // written, unless it's there.
  claim if @crossings.is_empty() {
    @is_there() or is_legal(@grid, @entry)
  } else {
    not result.is_empty()
  }

  var steps = List<Entry>()
  moves = moves_in(@grid, @slot())
  for at, move in moves {
    invariant every done in moves[..at] {
      if @can_take(done.change) { steps.has(done.change) }
    }

    if @after(move.change) is not none { steps.push(move.change) }
  }

  prove every after: Grid {
    if @crossings.first() is some(slot)
        and is_change(@grid, Entry { slot, word: after.word_at(slot) }, after)
        and can_reach(after, @entry, @crossings[1..]) {
      @can_take(Entry { slot, word: after.word_at(slot) })
        and steps.has(Entry { slot, word: after.word_at(slot) })
    }
  }

  steps
}

spec fn Aim.can_take(self, change: Entry) -> Bool {
  @crossings.first() == change.slot and is_step(@grid, @entry, @crossings, change.word)
}
