// What's drawn over the grid while a word is pencilled in it.
import ./grid { Entry, Grid, spoiled_slots, spoils }
import ./lexicon { is_listed }
import ./shape { Slot, Square, keep_apart }
import ./spoiling { slots_spoiled_by }

// One mark for each square of the word's slot.
pub fn marks_for(grid: Grid, change: Entry) -> Text {
  require grid.shape.slots.has(change.slot) and change.word.size == change.slot.length
  require is_listed(change.word)

  // It's a question mark where the word would spoil a crossing, and the word's letter elsewhere.
  claim result.size == change.slot.length
  claim every steps in 0..change.slot.length {
    if spoiled_slots(grid, change).any(slot => slot.covers(change.slot.square(steps))) {
      result[steps] == '?'
    } else {
      result[steps] == change.word[steps]
    }
  }

  // With these marks over the grid, whatever reads as a whole word, across or down, is listed.
  claim every slot in grid.shape.slots {
    every word: Text {
      if reads(grid, Entry { slot: change.slot, word: result }, slot, word) {
        is_listed(word) or word.has('?')
      }
    }
  }

  spoiled = slots_spoiled_by(grid, change)
  var marks = ""
  for steps, letter in change.word.bytes {
    is_spoiling = spoiled.any(slot => slot.covers(change.slot.square(steps)))
    marks.push(if is_spoiling { '?' } else { Ascii(letter) })
  }

  prove every slot in grid.shape.slots {
    every word: Text {
      if reads(grid, Entry { slot: change.slot, word: marks }, slot, word) {
        is_listed(word) or word.has('?')
      }
    }
  } by {
    reads_as_listed(grid, change, marks, slot, word)
  }

  marks
}

// Whether `slot` reads as `word` while the `marks` lie over the grid.
spec fn reads(grid: Grid, marks: Entry, slot: Slot, word: Text) -> Bool {
  word.size == slot.length and every steps in 0..slot.length {
    word.get(steps) == seen_at(grid, marks, slot.square(steps))
  }
}

spec fn seen_at(grid: Grid, marks: Entry, square: Square) -> u8? {
  if not marks.slot.covers(square) { return u8(grid.letter_at(square)) }
  marks.word.get(square.row - marks.slot.row + square.column - marks.slot.column)
}

// A slot is the word's own, or takes one of its marks, or is left as it was.
proof fn reads_as_listed(grid: Grid, change: Entry, marks: Text, slot: Slot, word: Text) {
  require grid.shape.slots.has(change.slot) and grid.shape.slots.has(slot)
  require is_listed(change.word)
    and change.word.size == change.slot.length
    and marks.size == change.slot.length
  require every steps in 0..marks.size { marks[steps] == '?' or marks[steps] == change.word[steps] }
  require if spoils(grid, change, slot) { marks.get(change.slot.steps_to(slot)) == '?' }
  require reads(grid, Entry { slot: change.slot, word: marks }, slot, word)
  claim is_listed(word) or word.has('?')

  if slot == change.slot {
    prove word == marks
  } else if slot.crosses(change.slot) {
    prove word[slot.steps_to(change.slot)] == marks[change.slot.steps_to(slot)]
  } else {
    prove every steps in 0..slot.length { not change.slot.covers(slot.square(steps)) } by {
      keep_apart(grid.shape, slot, change.slot, slot.square(steps))
    }
  }
}
