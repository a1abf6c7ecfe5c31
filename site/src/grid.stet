// A finished crossword, and the one way to alter it.
import json { Json }
import ./lexicon
import ./shape { Shape, Slot, Square, is_run, keep_apart }

type Letters = Map<Square, Ascii>

// A word in its place.
pub data Entry { slot: Slot, word: Text }
pub Entry is Json

// Each square holds one letter, so two words can't disagree where they cross.
pub type Grid {
  pub readonly shape: Frozen<Shape>,
  letters: Letters,
  pub readonly entries: List<Entry>,
}
  claim @entries == read_entries(@shape, @letters)
  // The grid contains only listed words, and none of them twice.
  claim is_sound(@entries)

pub type Refusal =
  | no_such_slot
  | not_plain
  | wrong_length
  | unchanged
  | unlisted
  // The crossing words that it would spoil, as they stand now.
  | spoils(List<Entry>)
  | repeated(Text)

fn letter_in(letters: Letters, square: Square) -> Ascii { letters.get(square) else ' ' }

fn spell(letters: Letters, slot: Slot) -> Text {
  claim result.size == slot.length
  claim every steps in 0..slot.length { result[steps] == letter_in(letters, slot.square(steps)) }

  var word = ""
  for steps in 0..slot.length { word.push(letter_in(letters, slot.square(steps))) }
  word
}

// Whether a square could hold each of its characters.
fn is_plain(word: Str) -> Bool { word.bytes.all(byte => byte < 128) }

fn written(before: Letters, entry: Entry) -> Letters {
  require is_plain(entry.word) and entry.word.size == entry.slot.length
  claim spell(result, entry.slot) == entry.word and agree_outside(entry.slot, before, result)

  var letters = copy before
  for steps, byte in entry.word.bytes {
    invariant every done in 0..steps {
      letter_in(letters, entry.slot.square(done)) == entry.word[done]
    }

    letters[entry.slot.square(steps)] = Ascii(byte)
  }

  letters
}

spec fn agree_outside(slot: Slot, before: Letters, after: Letters) -> Bool {
  every square: Square {
    slot.covers(square) or letter_in(after, square) == letter_in(before, square)
  }
}

fn read_entries(shape: Shape, letters: Letters) -> List<Entry> {
  shape.slots.map(slot => Entry { slot, word: spell(letters, slot) })
}

fn is_sound(entries: [Entry]) -> Bool {
  every later in 0..entries.size {
    lexicon.is_listed(entries[later].word)
      and every earlier in 0..later { entries[earlier].word != entries[later].word }
  }
}

fn repeat_in(entries: [Entry]) -> Text? {
  for later, entry in entries {
    if entries[..later].any(earlier => earlier.word == entry.word) { return entry.word }
  }

  none
}

// Reads a picture in which '#' is a black square. It's none unless the crossword is sound.
pub fn Grid.of(rows: [Str]) -> Grid? {
  claim if result is some(grid) { is_picture_of(rows, grid) }

  // No picture of a sound crossword is refused.
  claim every grid: Grid {
    if is_picture_of(rows, grid) { result is not none }
  }

  shape = try Shape.of(rows)
  var letters = Letters()
  for at, square in shape.open_squares {
    invariant every done in shape.open_squares[..at] {
      letter_in(letters, done) == rows[done.row][done.column]
    }

    letters[square] = try Ascii.of(rows[square.row][square.column])
  }

  entries = read_entries(shape, letters)
  prove every grid: Grid {
    if is_picture_of(rows, grid) { grid.entries == entries }
  } by {
    prove every slot in shape.slots { spell(grid.letters, slot) == spell(letters, slot) } by {
      prove is_run(shape.open_squares, slot)
      prove every steps in 0..slot.length {
        letter_in(grid.letters, slot.square(steps)) == letter_in(letters, slot.square(steps))
      }
    }
  }

  if not is_sound(entries) { return none }
  Grid { shape: Frozen.of(shape), letters, entries }
}

spec fn is_picture_of(rows: [Str], grid: Grid) -> Bool {
  Shape.of(rows) == some(grid.shape.value) and every square in grid.shape.open_squares {
    grid.letter_at(square) == rows[square.row][square.column]
  }
}

pub fn Grid.letter_at(self, square: Square) -> Ascii { letter_in(@letters, square) }

pub fn Grid.word_at(self, slot: Slot) -> Text { spell(@letters, slot) }

// Writes a word over the one in its slot. Where that alters a crossing letter, the crossing word
// changes too, and has to be a listed word afterward.
pub fn Grid.with_entry(self, entry: Entry) -> Grid fails Refusal {
  claim if succeeds { is_change(self, entry, result) }

  // No legal change is refused.
  claim every after: Grid {
    if is_change(self, entry, after) { succeeds }
  }

  // These reasons are only given when they're true. A size is in bytes, so it counts the letters
  // only of a word that has no accent.
  claim if fails :no_such_slot { not @shape.slots.has(entry.slot) }
  claim if fails :not_plain { not is_plain(entry.word) }
  claim if fails :wrong_length {
    is_plain(entry.word) and entry.word.size != entry.slot.length
  }

  claim if fails :unchanged { entry.word == @word_at(entry.slot) }
  claim if fails :unlisted { not lexicon.is_listed(entry.word) }

  // A word that's refused for its crossings names each that it would spoil, and no other. They're
  // the grid's own words, so they're listed.
  claim if fails :spoils(named) {
    lexicon.is_listed(entry.word)
      and not named.is_empty()
      and named == spoiled_slots(self, entry).map(slot => Entry { slot, word: @word_at(slot) })
  }

  claim if fails :repeated(_) { spoiled_slots(self, entry).is_empty() }

  // A refusal for a repeat doesn't make up a word either.
  claim if fails :repeated(word) { lexicon.is_listed(word) }

  slot = entry.slot
  if not @shape.slots.has(slot) { fail Refusal.no_such_slot }
  if not is_plain(entry.word) { fail Refusal.not_plain }
  if entry.word.size != slot.length { fail Refusal.wrong_length }
  if entry.word == @word_at(slot) { fail Refusal.unchanged }
  if not lexicon.is_listed(entry.word) { fail Refusal.unlisted }

  letters = written(@letters, entry)
  entries = read_entries(@shape, letters)
  prove every after: Grid {
    if is_change(self, entry, after) { after.entries == entries }
  } by {
    one_outcome(@shape, slot, @letters, letters, after.letters)
  }

  prove every other in @shape.slots {
    spoils(self, entry, other) == not lexicon.is_listed(spell(letters, other))
  } by {
    spoils_just_unlisted(self, entry, letters, other)
  }

  if entries.any(other => not lexicon.is_listed(other.word)) {
    spoiled = @shape.slots.filter(other => not lexicon.is_listed(spell(letters, other)))
    fail Refusal.spoils(spoiled.map(other => Entry { slot: other, word: @word_at(other) }))
  }

  if repeat_in(entries) is some(word) { fail Refusal.repeated(word) }
  Grid { shape: @shape, letters, entries }
}

// What a legal change is: one slot gets a new word, and no square outside that slot is touched.
// Both grids are sound, because every Grid is.
pub spec fn is_change(before: Grid, entry: Entry, after: Grid) -> Bool {
  after.shape == before.shape
    and before.shape.slots.has(entry.slot)
    and before.word_at(entry.slot) != entry.word
    and after.word_at(entry.slot) == entry.word
    and agree_outside(entry.slot, before.letters, after.letters)
}

pub spec fn is_legal(grid: Grid, entry: Entry) -> Bool {
  any after: Grid { is_change(grid, entry, after) }
}

// A shape's slots are in the order of their numbers.
pub spec fn spoiled_slots(grid: Grid, aim: Entry) -> [Slot] {
  grid.shape.slots.filter(slot => spoils(grid, aim, slot))
}

// Whether the word in `slot` wouldn't be listed with the letter that `aim` has there.
pub spec fn spoils(grid: Grid, aim: Entry, slot: Slot) -> Bool {
  at = slot.steps_to(aim.slot)
  slot.crosses(aim.slot) and not any word: Text {
    lexicon.is_listed(word)
      and differs_only_at(grid.word_at(slot), word, at)
      and word.get(at) == aim.word.get(aim.slot.steps_to(slot))
  }
}

pub spec fn differs_only_at(word: Str, other: Str, at: Int) -> Bool {
  other.size == word.size
    and every steps in 0..word.size { steps == at or other[steps] == word[steps] }
}

// Whether no square differs but those that these slots cover.
pub spec fn alters_only(before: Grid, after: Grid, slots: [Slot]) -> Bool {
  after.shape == before.shape and every square: Square {
    slots.any(slot => slot.covers(square)) or after.letter_at(square) == before.letter_at(square)
  }
}

// However a grid was arrived at, nobody can read an unlisted word in it, across or down.
pub proof fn only_listed_words(grid: Grid, slot: Slot) {
  require is_run(grid.shape.open_squares, slot)
  claim lexicon.is_listed(grid.word_at(slot))
}

// Whether two grids look the same.
pub spec fn is_alike(one: Grid, other: Grid) -> Bool {
  one.shape == other.shape
    and every square: Square { one.letter_at(square) == other.letter_at(square) }
}

// Grids that look the same have the same words.
pub proof fn same_words(one: Grid, other: Grid) {
  require is_alike(one, other)
  claim one.entries == other.entries
}

// A change that's legal in one grid is legal in any that looks the same, and has the same outcome.
pub proof fn same_change(one: Grid, other: Grid, entry: Entry, after: Grid) {
  require is_alike(one, other) and is_change(one, entry, after)
  claim is_change(other, entry, after)
  claim every outcome: Grid {
    if is_change(other, entry, outcome) { is_alike(after, outcome) }
  }

  prove every outcome: Grid {
    if is_change(other, entry, outcome) { is_alike(after, outcome) }
  } by {
    one_outcome(other.shape, entry.slot, other.letters, after.letters, outcome.letters)
  }
}

// Writing a listed word leaves another slot unlisted just when it spoils that slot.
proof fn spoils_just_unlisted(grid: Grid, entry: Entry, letters: Letters, slot: Slot) {
  require grid.shape.slots.has(entry.slot) and grid.shape.slots.has(slot)
  require lexicon.is_listed(entry.word) and spell(letters, entry.slot) == entry.word
  require agree_outside(entry.slot, grid.letters, letters)
  claim spoils(grid, entry, slot) == not lexicon.is_listed(spell(letters, slot))

  // A slot that doesn't cross it keeps its word.
  if slot != entry.slot and not slot.crosses(entry.slot) {
    prove every steps in 0..slot.length { not entry.slot.covers(slot.square(steps)) } by {
      keep_apart(grid.shape, slot, entry.slot, slot.square(steps))
    }
  }
}

// There's only one way to write a word into a slot.
proof fn one_outcome(shape: Shape, slot: Slot, before: Letters, one: Letters, other: Letters) {
  require spell(one, slot) == spell(other, slot)
  require agree_outside(slot, before, one) and agree_outside(slot, before, other)
  claim read_entries(shape, one) == read_entries(shape, other)
  claim every square: Square { letter_in(one, square) == letter_in(other, square) }

  prove every square: Square { letter_in(one, square) == letter_in(other, square) } by {
    if slot.covers(square) {
      spec steps = square.row - slot.row + square.column - slot.column
      prove slot.square(steps) == square and spell(one, slot)[steps] == spell(other, slot)[steps]
    }
  }
}
