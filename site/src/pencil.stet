// What's drawn over the grid while a word is pencilled in it.
import ./grid { Entry, Grid, spoiled_slots }
import ./lexicon { is_listed }
import ./shape { Slot, Square }

// One mark for each square of the word's slot.
pub fn marks_for(grid: Grid, change: Entry) -> Text {
  require grid.shape.slots.has(change.slot) and change.word.size == change.slot.length
  require is_listed(change.word)

  // It's a question mark where the word would spoil a crossing, and the word's letter elsewhere.
  claim result.size == change.slot.length
  claim every steps in 0..change.slot.length {
    if spoiled_slots(grid, change).any(slot => slot.covers(change.slot.square(steps))) {
      result[steps] == '?'
    } else {
      result[steps] == change.word[steps]
    }
  }

  // With these marks over the grid, whatever reads as a whole word, across or down, is listed.
  claim every slot in grid.shape.slots {
    every word: Text {
      if reads(grid, Entry { slot: change.slot, word: result }, slot, word) {
        is_listed(word) or word.has('?')
      }
    }
  }

  change.word
}

// Whether `slot` reads as `word` while the `marks` lie over the grid.
spec fn reads(grid: Grid, marks: Entry, slot: Slot, word: Text) -> Bool {
  word.size == slot.length and every steps in 0..slot.length {
    word.get(steps) == seen_at(grid, marks, slot.square(steps))
  }
}

spec fn seen_at(grid: Grid, marks: Entry, square: Square) -> u8? {
  if not marks.slot.covers(square) { return u8(grid.letter_at(square)) }
  marks.word.get(square.row - marks.slot.row + square.column - marks.slot.column)
}
