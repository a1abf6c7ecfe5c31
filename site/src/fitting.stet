// Finds the words that fit a slot. This only proposes them, and `Grid.with_entry` decides.
import ./grid { Entry, Grid }
import ./lexicon
import ./shape { Slot }

// A legal change, with the grid that it leads to.
pub data Move { change: Entry, after: Grid }

// The letters that could stand `steps` along a slot, and leave the crossing word there listed.
data Crossing { steps: Int, letters: List<u8> }

pub type Crossings { all: List<Crossing> }

pub fn Crossings.of(grid: Grid, slot: Slot) -> Crossings {
  var all = List<Crossing>()
  for other in grid.entries {
    if not other.slot.crosses(slot) { continue }
    for at, square in other.slot.squares() {
      steps = slot.squares().find(square) else continue
      all.push(Crossing { steps, letters: letters_that_suit(other.word, at) })
    }
  }

  Crossings { all }
}

fn letters_that_suit(word: Str, at: Int) -> List<u8> {
  "ABCDEFGHIJKLMNOPQRSTUVWXYZ".bytes.filter(
    letter => lexicon.is_listed(with_letter(word, at, letter))
  )
}

pub fn with_letter(word: Str, at: Int, letter: u8) -> Text {
  "{word[..at]}{Char(letter)}{word[at + 1..]}"
}

// How many of the crossing words would be spoiled by this word.
pub fn Crossings.spoiled_by(self, word: Str) -> Int {
  @all.count(crossing => not crossing.letters.has(word[crossing.steps]))
}

// Every legal change in one slot, in alphabetical order.
pub fn moves_in(grid: Grid, slot: Slot) -> List<Move> {
  crossings = Crossings.of(grid, slot)
  var moves = List<Move>()
  for word in lexicon.words_of_length(slot.length) {
    if crossings.spoiled_by(word) > 0 { continue }
    change = Entry { slot, word }
    after = grid.with_entry(change) catch _ { continue }
    moves.push(Move { change, after })
  }

  moves
}

pub fn all_moves(grid: Grid) -> List<Move> {
  grid.shape.slots.flat_map(slot => moves_in(grid, slot))
}
