// Finds the blocked words that could be written after one change to each crossing that they spoil.
import ./grid { Entry, Grid }
import ./lexicon { is_listed, words_of_length }
import ./shape { Slot }

// A word that's within reach, and the crossings to alter for it, in the order of their numbers.
pub data Reach { word: Text, spoiled: List<Slot> }

// Those that spoil fewest come first, and then they go by the alphabet.
pub fn words_within_reach(grid: Grid, slot: Slot) -> List<Reach> {
  all = words_of_length(slot.length)
    .map(word => Reach { word, spoiled: spoiled_by(grid, Entry { slot, word }) })

  // Words that spoil the same crossings share one search.
  var found = Set<Text>()
  for spoiled in Set.of(all.map(reach => reach.spoiled)) {
    if spoiled.is_empty() { continue }
    words = all.filter(reach => reach.spoiled == spoiled).map(reach => reach.word)
    for word in reachable(grid, slot, words, spoiled) { found.add(word) }
  }

  all
    .filter(reach => found.has(reach.word))
    .sorted_by(reach => (reach.spoiled.size, reach.word[..]))
}

// The crossings that wouldn't be listed words if `entry` were written.
pub fn spoiled_by(grid: Grid, entry: Entry) -> List<Slot> {
  slot = entry.slot
  grid.entries
    .filter(
      other => other.slot.crosses(slot)
        and not takes(other.word, other.slot.steps_to(slot), entry.word[slot.steps_to(other.slot)])
    )
    .map(other => other.slot)
}

// Whether a word would still be listed with this letter in place of the one at `at`.
fn takes(word: Str, at: Int, letter: u8) -> Bool {
  is_listed("{word[..at]}{Char(letter)}{word[at + 1..]}")
}

// Those of `words` that would fit `slot`, or be there, after one change to each crossing in turn.
pub fn reachable(grid: Grid, slot: Slot, words: [Text], crossings: [Slot]) -> Set<Text> {
  next =
    crossings.first() else return Set.of(words.filter(word => is_clear(grid, Entry { slot, word })))

  // A word that a later crossing could never take would otherwise be tried after every change to
  // the earlier ones.
  var pending = words.list()
  for later in crossings[1..] {
    pending = suited(pending, slot, later, candidates(grid, later, crossings))
  }

  var found = Set<Text>()
  if pending.is_empty() { return found }
  for word in candidates(grid, next, [next]) {
    helped = suited(pending, slot, next, [word])
    if helped.is_empty() { continue }
    after = grid.with_entry(Entry { slot: next, word }) catch _ { continue }
    for reached in reachable(after, slot, helped, crossings[1..]) { found.add(reached) }
    pending.retain(other => not found.has(other))
  }

  found
}

// Whether the word is there already, or fits.
fn is_clear(grid: Grid, entry: Entry) -> Bool {
  _ = grid.with_entry(entry) catch refusal { return refusal is :unchanged }
  true
}

// Those of the `words` for `slot` that wouldn't spoil `crossing`, if it held the right `choice`.
fn suited(words: [Text], slot: Slot, crossing: Slot, choices: [Text]) -> List<Text> {
  (steps, at) = (slot.steps_to(crossing), crossing.steps_to(slot))
  var letters = letters_at(words, steps)
  letters.retain(letter => choices.any(choice => takes(choice, at, letter)))
  words.filter(word => letters.has(word[steps]))
}

fn letters_at(words: [Text], at: Int) -> Set<u8> { Set.of(words.map(word => word[at])) }

// These include every word that `slot` could hold, if only the `loose` slots were changed.
pub fn candidates(grid: Grid, slot: Slot, loose: [Slot]) -> List<Text> {
  var words = words_of_length(slot.length).list()
  for other in grid.entries {
    if not other.slot.crosses(slot) { continue }
    letters = letters_at(variants(other, loose), other.slot.steps_to(slot))
    steps = slot.steps_to(other.slot)
    words.retain(word => letters.has(word[steps]))
  }

  words
}

// The listed words that differ from this one only where the `loose` slots cover it.
fn variants(entry: Entry, loose: [Slot]) -> List<Text> {
  var fixed = List<Int>()
  for steps in 0..entry.slot.length {
    if not loose.any(slot => slot.covers(entry.slot.square(steps))) { fixed.push(steps) }
  }

  words_of_length(entry.slot.length)
    .filter(word => fixed.all(steps => word[steps] == entry.word[steps]))
}
