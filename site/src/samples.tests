// Crosswords that several files' tests share.
import ./grid { Entry, Grid }
import ./shape { Slot, Square }

// Across are CAT, EEL and PEAR, and Down are CREEP, TOE and PALE.
pub const sample_rows: List<Str> = ["CAT#P", "R#O#A", "E#EEL", "E###E", "PEAR#"]

pub fn grid_of(rows: [Str]) -> Grid { Grid.of(rows) else panic("the sample isn't sound") }

pub fn picture_of(grid: Grid) -> List<Text> {
  List.filled_by(grid.shape.size, row => {
    List
      .filled_by(grid.shape.size, column => {
        square = Square { row, column }
        if grid.shape.open_squares.has(square) { u8(grid.letter_at(square)) } else { '#' }
      })
      .utf8_lossy()
  })
}

pub fn slot_named(grid: Grid, name: Str) -> Slot {
  grid.shape.slot_named(name) else panic("no such slot")
}

pub fn entry_in(grid: Grid, name: Str, word: Str) -> Entry {
  Entry { slot: slot_named(grid, name), word }
}
