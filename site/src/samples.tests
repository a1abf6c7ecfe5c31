// Crosswords and games that several files' tests share.
import random
import ./contents { Part }
import ./fitting { moves_in }
import ./grid { Entry, Grid }
import ./shape { Slot, Square }
import ./trail { Trail }

// Across are CAT, EEL and PEAR, and Down are CREEP, TOE and PALE.
pub const sample_rows: List<Str> = ["CAT#P", "R#O#A", "E#EEL", "E###E", "PEAR#"]

pub fn grid_of(rows: [Str]) -> Grid { Grid.of(rows) else panic("the sample isn't sound") }

pub fn picture_of(grid: Grid) -> List<Text> {
  List.filled_by(grid.shape.size, row => {
    List
      .filled_by(grid.shape.size, column => {
        square = Square { row, column }
        if grid.shape.open_squares.has(square) { u8(grid.letter_at(square)) } else { '#' }
      })
      .utf8_lossy()
  })
}

pub fn slot_named(grid: Grid, name: Str) -> Slot {
  grid.shape.slot_named(name) else panic("no such slot")
}

pub fn entry_in(grid: Grid, name: Str, word: Str) -> Entry {
  Entry { slot: slot_named(grid, name), word }
}

pub fn random_game(seed: u16) -> Trail {
  var rng = random.new(seed)
  var trail = Trail(Part.chapter(1 + seed % 8).open().puzzle.start())
  for _ in 0..20 {
    slot = rng.choice(trail.start().shape.slots) else panic("there's no slot")
    if rng.choice(moves_in(trail.latest(), slot)) is some(move) { trail.add(move.change) }
  }

  trail
}

// Plays these changes in a part. Each names a slot and a word, and has to be legal.
pub fn trail_of(part: Part, changes: [(Str, Str)]) -> Trail {
  start = part.open().puzzle.start()
  trail = Trail.replay(start, changes.map(((name, word)) => entry_in(start, name, word)))
  expect trail.changes.size == changes.size
  trail
}

// The chapter with this number, or else the appendix.
pub fn part_numbered(number: Int) -> Part {
  if number <= 8 { :chapter(number) } else { :appendix(number) }
}

// Between them, the chapters and these two appendices have every kind of claim.
pub fn parts_with_every_claim() -> List<Part> {
  List.filled_by(8, at => Part.chapter(at + 1)) + [:appendix(21), :appendix(28)]
}
