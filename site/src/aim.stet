// A word that the player is making room for, one crossing at a time.
import ./fitting { moves_in }
import ./grid { Entry, Grid }
import ./lexicon
import ./reach { reachable, spoiled_by }
import ./shape { Slot }

// An aim only holds for its `grid`. `crossings` are those that are still to be altered.
pub type Aim {
  pub readonly entry: Entry,
  pub readonly grid: Grid,
  pub readonly crossings: List<Slot>,
}

// It's none unless the word is within reach.
pub fn Aim.of(grid: Grid, entry: Entry) -> Aim? {
  if not lexicon.is_listed(entry.word) or entry.word.size != entry.slot.length { return none }
  crossings = spoiled_by(grid, entry)
  if crossings.is_empty() { return none }
  aim_through(grid, entry, crossings)
}

fn aim_through(grid: Grid, entry: Entry, crossings: [Slot]) -> Aim? {
  if not reachable(grid, entry.slot, [entry.word], crossings).has(entry.word) { return none }
  Aim { entry, grid, crossings }
}

// Where the next change goes.
pub fn Aim.slot(self) -> Slot { @crossings.first() else @entry.slot }

pub fn Aim.is_there(self) -> Bool { @grid.word_at(@entry.slot) == @entry.word }

// The aim once this change is made, which is none unless it's one of the `steps`.
pub fn Aim.after(self, change: Entry) -> Aim? {
  if @crossings.first() != change.slot { return none }
  grid = @grid.with_entry(change) catch _ { return none }

  // No later step could mend this crossing, and the search would be slow to find that out.
  if spoiled_by(grid, @entry).has(change.slot) { return none }
  aim_through(grid, @entry, @crossings[1..])
}

// The changes to the next crossing that keep the aim within reach, in alphabetical order.
pub fn Aim.steps(self) -> List<Entry> {
  moves_in(@grid, @slot()).map(move => move.change).filter(change => @after(change) is not none)
}
