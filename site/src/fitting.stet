// Finds the words that fit a slot. This only proposes them, and `Grid.with_entry` decides.
import ./grid { Entry, Grid, alters_only, differs_only_at, is_change, is_legal }
import ./lexicon
import ./shape { Slot }

// A legal change, with the grid that it leads to.
pub data Move { change: Entry, after: Grid }

// The letters that could stand `steps` along a slot, and leave the crossing word there listed.
data Crossing { steps: Int, letters: List<u8> }

pub type Crossings { all: List<Crossing> }

pub fn Crossings.of(grid: Grid, slot: Slot) -> Crossings {
  // No legal change is ruled out.
  claim every change: Entry {
    if change.slot == slot and is_legal(grid, change) { result.admits(change.word) }
  }

  var all = List<Crossing>()
  for other in grid.entries {
    invariant every change: Entry {
      if change.slot == slot and is_legal(grid, change) {
        every kept in all { kept.admits(change.word) }
      }
    }

    if not other.slot.crosses(slot) { continue }
    letters = letters_that_suit(other.word, other.slot.steps_to(slot))
    crossing = Crossing { steps: slot.steps_to(other.slot), letters }
    prove every change: Entry {
      if change.slot == slot and is_legal(grid, change) { crossing.admits(change.word) }
    } by {
      prove every after: Grid {
        if is_change(grid, change, after) { crossing.admits(change.word) }
      } by {
        alters_crossing(grid, change, after, other.slot)
      }
    }

    all.push(crossing)
  }

  Crossings { all }
}

fn letters_that_suit(word: Str, at: Int) -> List<u8> {
  require 0 <= at < word.size
  claim every other: Text {
    if lexicon.is_listed(other) and differs_only_at(word, other, at) { result.has(other[at]) }
  }

  var letters = List<u8>()
  for letter in u8('A')..u8('Z') + 1 {
    invariant every other: Text {
      if lexicon.is_listed(other) and differs_only_at(word, other, at) and other[at] < letter {
        letters.has(other[at])
      }
    }

    changed = with_letter(word, at, letter)

    if lexicon.is_listed(changed) { letters.push(letter) }
  }

  letters
}

pub fn with_letter(word: Str, at: Int, letter: u8) -> Text {
  require 0 <= at < word.size and letter < 128
  claim differs_only_at(word, result, at) and result[at] == letter

  "{word[..at]}{Char(letter)}{word[at + 1..]}"
}

// How `under` would read if `over` were written across it.
pub fn crossed(under: Entry, over: Entry) -> Text {
  with_letter(under.word, under.slot.steps_to(over.slot), over.word[over.slot.steps_to(under.slot)])
}

spec fn Crossing.admits(self, word: Str) -> Bool {
  word.get(@steps) is some(letter) and @letters.has(letter)
}

pub spec fn Crossings.admits(self, word: Str) -> Bool {
  every crossing in @all { crossing.admits(word) }
}

// A change puts its letter in each word that it crosses, and leaves the rest of that word alone.
pub proof fn alters_crossing(before: Grid, change: Entry, after: Grid, slot: Slot) {
  require alters_only(before, after, [change.slot]) and after.word_at(change.slot) == change.word
  require before.shape.slots.has(slot) and slot.crosses(change.slot)

  spec at = slot.steps_to(change.slot)
  claim differs_only_at(before.word_at(slot), after.word_at(slot), at)
  claim change.word.get(change.slot.steps_to(slot)) == after.word_at(slot)[at]
  claim lexicon.is_listed(after.word_at(slot))
}

// How many of the crossing words would be spoiled by this word.
pub fn Crossings.count_spoiled_by(self, word: Str) -> Int {
  claim (result == 0) == @admits(word)

  @all.count(crossing => not crossing.letters.has(word[crossing.steps]))
}

// Every legal change in one slot, in alphabetical order.
pub fn moves_in(grid: Grid, slot: Slot) -> List<Move> {
  claim every move in result {
    move.change.slot == slot and is_change(grid, move.change, move.after)
  }

  claim every change: Entry {
    if change.slot == slot and is_legal(grid, change) { result.any(move => move.change == change) }
  }

  crossings = Crossings.of(grid, slot)
  var moves = List<Move>()
  words = lexicon.words_of_length(slot.length)
  for at, word in words {
    invariant every done in words[..at] {
      if is_legal(grid, Entry { slot, word: done }) {
        moves.any(move => move.change == Entry { slot, word: done })
      }
    }

    if crossings.count_spoiled_by(word) > 0 { continue }
    change = Entry { slot, word }
    after = grid.with_entry(change) catch _ { continue }
    moves.push(Move { change, after })
  }

  moves
}

pub fn all_moves(grid: Grid) -> List<Move> {
  grid.shape.slots.flat_map(slot => moves_in(grid, slot))
}
