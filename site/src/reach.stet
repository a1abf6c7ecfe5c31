// Finds the blocked words that could be written after one change to each crossing that they spoil.
import ./fitting { Crossings, with_letter }
import ./grid { Entry, Grid }
import ./lexicon { is_listed, words_of_length }
import ./shape { Slot }

// A word that's within reach, and the crossings to alter for it, in the order of their numbers.
pub data Reach { word: Text, spoiled: List<Slot> }

// Those that spoil fewest come first, and then they go by the alphabet.
pub fn words_within_reach(grid: Grid, slot: Slot) -> List<Reach> {
  all = words_of_length(slot.length)
    .map(word => Reach { word, spoiled: spoiled_by(grid, Entry { slot, word }) })

  // Words that spoil the same crossings share one search.
  var found = Set<Text>()
  for spoiled in Set.of(all.map(reach => reach.spoiled)) {
    if spoiled.is_empty() { continue }
    words = all.filter(reach => reach.spoiled == spoiled).map(reach => reach.word)
    for word in reachable(grid, slot, words, spoiled) { found.add(word) }
  }

  all
    .filter(reach => found.has(reach.word))
    .sorted_by(reach => (reach.spoiled.size, reach.word[..]))
}

// The crossings that wouldn't be listed words if `entry` were written.
pub fn spoiled_by(grid: Grid, entry: Entry) -> List<Slot> {
  grid.entries
    .filter(other => other.slot.crosses(entry.slot) and not is_listed(crossed(other, entry)))
    .map(other => other.slot)
}

// How `under` would read if `over` were written across it.
fn crossed(under: Entry, over: Entry) -> Text {
  with_letter(under.word, under.slot.steps_to(over.slot), over.word[over.slot.steps_to(under.slot)])
}

// Those of `words` that would fit `slot`, or be there, after one change to each crossing in turn.
pub fn reachable(grid: Grid, slot: Slot, words: [Text], crossings: [Slot]) -> Set<Text> {
  next =
    crossings.first() else return Set.of(words.filter(word => is_clear(grid, Entry { slot, word })))

  // A word that a later crossing could never take would otherwise be tried after every change to
  // the earlier ones.
  var pending = words.list(), found = Set<Text>()
  for later in crossings[1..] { pending = hopeful(grid, slot, pending, later, crossings) }

  (steps, at, across) = (slot.steps_to(next), next.steps_to(slot), Crossings.of(grid, next))
  var wanted = letters_at(pending, steps)
  for word in words_of_length(next.length) {
    if pending.is_empty() { break }
    if across.spoiled_by(word) > 0 { continue }
    taken = wanted.filter(letter => is_listed(with_letter(word, at, letter)))
    if taken.is_empty() { continue }
    after = grid.with_entry(Entry { slot: next, word }) catch _ { continue }
    helped = pending.filter(other => taken.has(other[steps]))
    for reached in reachable(after, slot, helped, crossings[1..]) { found.add(reached) }
    pending.retain(other => not found.has(other))
    wanted = letters_at(pending, steps)
  }

  found
}

// Whether the word is there already, or fits.
fn is_clear(grid: Grid, entry: Entry) -> Bool {
  _ = grid.with_entry(entry) catch refusal { return refusal is :unchanged }
  true
}

// Those of the `words` for `slot` that `later` might take, however the `crossings` were changed.
fn hopeful(grid: Grid, slot: Slot, words: [Text], later: Slot, crossings: [Slot]) -> List<Text> {
  (steps, at) = (slot.steps_to(later), later.steps_to(slot))
  choices = candidates(grid, later, crossings)
  others = crossings.filter(other => other != later) + [slot]
  settled = grid.entries.filter(entry => entry.slot != later and is_apart(entry.slot, others))
  taken = letters_at(words, steps).filter(letter => {
    choices.any(
      choice => could_end(Entry { slot: later, word: with_letter(choice, at, letter) }, settled)
    )
  })

  words.filter(word => taken.has(word[steps]))
}

fn is_apart(slot: Slot, others: [Slot]) -> Bool {
  others.all(other => other != slot and not other.crosses(slot))
}

// Whether `ending` is listed, and repeats none of the `settled` words, which only it can alter.
fn could_end(ending: Entry, settled: [Entry]) -> Bool {
  is_listed(ending.word) and settled.all(entry => {
    ending.word != if entry.slot.crosses(ending.slot) { crossed(entry, ending) } else { entry.word }
  })
}

// Each letter that any of the words has there, once.
fn letters_at(words: [Text], at: Int) -> List<u8> {
  var letters = List<u8>()
  for word in words {
    if not letters.has(word[at]) { letters.push(word[at]) }
  }

  letters
}

// These include every word that `slot` could hold, if only the `loose` slots were changed.
pub fn candidates(grid: Grid, slot: Slot, loose: [Slot]) -> List<Text> {
  var words = words_of_length(slot.length).list()
  for other in grid.entries {
    if not other.slot.crosses(slot) { continue }
    letters = letters_at(variants(other, loose), other.slot.steps_to(slot))
    steps = slot.steps_to(other.slot)
    words.retain(word => letters.has(word[steps]))
  }

  words
}

// The listed words that differ from this one only where the `loose` slots cover it.
fn variants(entry: Entry, loose: [Slot]) -> List<Text> {
  var fixed = List<Int>()
  for steps in 0..entry.slot.length {
    if not loose.any(slot => slot.covers(entry.slot.square(steps))) { fixed.push(steps) }
  }

  words_of_length(entry.slot.length)
    .filter(word => fixed.all(steps => word[steps] == entry.word[steps]))
}
