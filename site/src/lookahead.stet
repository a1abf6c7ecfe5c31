// Rules out words that one of their crossings could never take, without trying any changes. This
// only saves time, so all that's claimed is that it never rules out too much.
import ./fitting { alters_crossing, crossed, with_letter }
import ./grid { Entry, Grid, alters_only, differs_only_at }
import ./lexicon { is_listed, words_of_length }
import ./shape { Slot, keep_apart }

// The grid once the crossings have been altered, and once the aim is there too.
pub spec data Ending { cleared: Grid, done: Grid }

pub spec fn is_ending(grid: Grid, aim: Entry, crossings: [Slot], end: Ending) -> Bool {
  alters_only(grid, end.cleared, crossings)
    and alters_only(end.cleared, end.done, [aim.slot])
    and end.done.word_at(aim.slot) == aim.word
}

pub spec fn has_ending(grid: Grid, aim: Entry, crossings: [Slot]) -> Bool {
  any end: Ending { is_ending(grid, aim, crossings, end) }
}

// Those of the `words` for `slot` that `later` might take, however the `crossings` were changed.
pub fn not_ruled_out(
  grid: Grid,
  slot: Slot,
  words: [Text],
  later: Slot,
  crossings: [Slot],
) -> List<Text> {
  proved require grid.shape.slots.has(slot) and later.crosses(slot) and crossings.has(later)
  proved require every crossing in crossings { grid.shape.slots.has(crossing) }
  claim every word in result { words.has(word) }
  claim every word in words {
    if has_ending(grid, Entry { slot, word }, crossings) { result.has(word) }
  }

  steps = slot.steps_to(later)
  choices = candidates(grid, later, crossings)
  settled = grid.entries.filter(entry => is_settled(entry.slot, slot, later, crossings))
  taken = letters_at(words, steps).filter(letter => {
    choices.any(
      choice => could_end(
        Entry { slot: later, word: with_letter(choice, later.steps_to(slot), letter) },
        settled,
      )
    )
  })

  prove every word in words {
    if has_ending(grid, Entry { slot, word }, crossings) { taken.has(word[steps]) }
  } by {
    prove every end: Ending {
      if is_ending(grid, Entry { slot, word }, crossings, end) { taken.has(word[steps]) }
    } by {
      alters_crossing(end.cleared, Entry { slot, word }, end.done, later)
      prove every entry in settled { lasts(entry, end.done, [later]) } by {
        settled_lasts(grid, Entry { slot, word }, crossings, end, later, entry)
      }

      prove choices.has(end.cleared.word_at(later))
      prove with_letter(end.cleared.word_at(later), later.steps_to(slot), word[steps])
        == end.done.word_at(later)
    }
  }

  words.filter(word => taken.has(word[steps]))
}

// Whether `other` is a word that neither `slot` nor any crossing but `later` can alter.
fn is_settled(other: Slot, slot: Slot, later: Slot, crossings: [Slot]) -> Bool {
  other != slot
    and not slot.crosses(other)
    and crossings.all(
      crossing => crossing != other and (crossing == later or not crossing.crosses(other))
    )
}

proof fn settled_lasts(
  grid: Grid,
  aim: Entry,
  crossings: [Slot],
  end: Ending,
  later: Slot,
  entry: Entry,
) {
  require is_ending(grid, aim, crossings, end) and grid.shape.slots.has(aim.slot)
  require every crossing in crossings { grid.shape.slots.has(crossing) }
  require grid.entries.has(entry) and is_settled(entry.slot, aim.slot, later, crossings)
  claim lasts(entry, end.done, [later])

  prove every steps in 0..entry.slot.length {
    later.covers(entry.slot.square(steps))
      or end.done.letter_at(entry.slot.square(steps)) == entry.word[steps]
  } by {
    spec square = entry.slot.square(steps)
    keep_apart(grid.shape, aim.slot, entry.slot, square)
    prove every crossing in crossings { crossing == later or not crossing.covers(square) } by {
      keep_apart(grid.shape, crossing, entry.slot, square)
    }
  }
}

// Whether `entry` is still in `grid`, apart from where the `loose` slots cover it.
spec fn lasts(entry: Entry, grid: Grid, loose: [Slot]) -> Bool {
  grid.shape.slots.has(entry.slot)
    and entry.word.size == entry.slot.length
    and every steps in 0..entry.slot.length {
      loose.any(slot => slot.covers(entry.slot.square(steps)))
        or grid.letter_at(entry.slot.square(steps)) == entry.word[steps]
    }
}

// Whether `ending` is listed, and repeats none of the `settled` words, which only it can alter.
fn could_end(ending: Entry, settled: [Entry]) -> Bool {
  claim every done: Grid {
    if done.shape.slots.has(ending.slot)
        and done.word_at(ending.slot) == ending.word
        and every entry in settled {
          entry.slot != ending.slot and lasts(entry, done, [ending.slot])
        } {
      result
    }
  }

  is_listed(ending.word) and settled.all(entry => not is_repeated(ending, entry))
}

fn is_repeated(ending: Entry, entry: Entry) -> Bool {
  claim every done: Grid {
    if done.shape.slots.has(ending.slot)
        and done.word_at(ending.slot) == ending.word
        and entry.slot != ending.slot
        and lasts(entry, done, [ending.slot]) {
      not result
    }
  }

  word = if entry.slot.crosses(ending.slot) { crossed(entry, ending) } else { entry.word }
  prove every done: Grid {
    if done.shape.slots.has(ending.slot)
        and done.word_at(ending.slot) == ending.word
        and entry.slot != ending.slot
        and lasts(entry, done, [ending.slot]) {
      done.word_at(entry.slot) == word
    }
  } by {
    prove every steps in 0..entry.slot.length {
      done.word_at(entry.slot)[steps] == word[steps]
    } by {
      keep_apart(done.shape, entry.slot, ending.slot, entry.slot.square(steps))
    }
  }

  word == ending.word
}

// Each letter that any of the words has there, once.
pub fn letters_at(words: [Text], at: Int) -> List<u8> {
  claim every word in words { 0 <= at < word.size and result.has(word[at]) }

  var letters = List<u8>()
  for word in words {
    if not letters.has(word[at]) { letters.push(word[at]) }
  }

  letters
}

// These include every word that `slot` could hold, if only the `loose` slots were changed.
fn candidates(grid: Grid, slot: Slot, loose: [Slot]) -> List<Text> {
  proved require grid.shape.slots.has(slot)
  claim every after: Grid {
    if alters_only(grid, after, loose) { result.has(after.word_at(slot)) }
  }

  var words = words_of_length(slot.length).list()
  for other in grid.entries {
    if not other.slot.crosses(slot) { continue }
    letters = letters_at(variants(other, loose), other.slot.steps_to(slot))
    steps = slot.steps_to(other.slot)

    words.retain(word => letters.has(word[steps]))
  }

  words
}

// The listed words that differ from this one only where the `loose` slots cover it.
fn variants(entry: Entry, loose: [Slot]) -> List<Text> {
  claim every after: Grid {
    if lasts(entry, after, loose) { result.has(after.word_at(entry.slot)) }
  }

  var fixed = List<Int>()
  for steps in 0..entry.slot.length {
    invariant every kept in fixed {
      0 <= kept < entry.slot.length and not loose.any(slot => slot.covers(entry.slot.square(kept)))
    }

    if not loose.any(slot => slot.covers(entry.slot.square(steps))) { fixed.push(steps) }
  }

  words_of_length(entry.slot.length)
    .filter(word => fixed.all(steps => word[steps] == entry.word[steps]))
}
