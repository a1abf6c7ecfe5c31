// Crosswords that several files' tests share.
import ./grid { Entry, Grid }
import ./shape { Slot }

// Across are CAT, EEL and PEAR, and Down are CREEP, TOE and PALE.
pub const sample_rows: List<Str> = ["CAT#P", "R#O#A", "E#EEL", "E###E", "PEAR#"]

pub fn grid_of(rows: [Str]) -> Grid { Grid.of(rows) else panic("the sample isn't sound") }

pub fn slot_named(grid: Grid, name: Str) -> Slot {
  grid.shape.slot_named(name) else panic("no such slot")
}

pub fn entry_in(grid: Grid, name: Str, word: Str) -> Entry {
  Entry { slot: slot_named(grid, name), word }
}
