// Finds the blocked words that could be written after one change to each crossing that they spoil.
import ./fitting { Crossings, alters_crossing, with_letter }
import ./grid {
  Entry, Grid, alters_only, differs_only_at, is_alike, is_change, is_legal, same_change,
  spoiled_slots, spoils,
}
import ./lexicon { is_listed, words_of_length }
import ./lookahead { Ending, has_ending, is_ending, letters_at, not_ruled_out }
import ./shape { Slot, keep_apart }
import ./spoiling { are_crossings, slots_spoiled_by }

// What it means to be within reach. The search below is proved to agree with it.
pub spec fn is_within_reach(grid: Grid, aim: Entry) -> Bool {
  is_listed(aim.word)
    and aim.word.size == aim.slot.length
    and not spoiled_slots(grid, aim).is_empty()
    and can_reach(grid, aim, spoiled_slots(grid, aim))
}

// Whether `aim` would fit, or be there already, after one legal change to each crossing in turn.
pub spec fn can_reach(grid: Grid, aim: Entry, crossings: [Slot]) -> Bool {
  next = crossings.first() else return grid.word_at(aim.slot) == aim.word or is_legal(grid, aim)
  any after: Grid {
    is_change(grid, Entry { slot: next, word: after.word_at(next) }, after)
      and can_reach(after, aim, crossings[1..])
  }
}

// A word that's within reach, and the crossings to alter for it, in the order of their numbers.
pub data Reach { word: Text, spoiled: List<Slot> }

// Those that spoil fewest come first, and then they go by the alphabet.
pub fn words_within_reach(grid: Grid, slot: Slot) -> List<Reach> {
  require grid.shape.slots.has(slot)
  claim every reach in result { reach.is_right(grid, slot) }

  claim result.map(reach => (reach.spoiled.size, reach.word)).is_sorted()

  // No word that's within reach is left out.
  claim every word: Text {
    if is_within_reach(grid, Entry { slot, word }) { result.any(reach => reach.word == word) }
  }

  // Words that spoil the same crossings share one search.
  var groups = Map<List<Slot>, List<Text>>()
  words = words_of_length(slot.length)
  for at, word in words {
    invariant every spoiled, alike in groups {
      are_crossings(grid, slot, spoiled) and every one in alike {
        words.has(one) and spoiled == spoiled_slots(grid, Entry { slot, word: one })
      }
    }

    invariant every done in words[..at] {
      any _, alike in groups { alike.has(done) }
    }

    groups.get_or_insert(slots_spoiled_by(grid, Entry { slot, word }), []).push(word)
  }

  var found = List<Reach>()
  for spoiled, alike in groups {
    invariant every reach in found { reach.is_right(grid, slot) }
    invariant every key, done in groups {
      _rest.has(key) or every word in done {
        if is_within_reach(grid, Entry { slot, word }) { found.has(Reach { word, spoiled: key }) }
      }
    }

    if spoiled.is_empty() { continue }
    reached = reachable(grid, slot, alike, spoiled)
    found += alike.filter(word => reached.has(word)).map(word => Reach { word, spoiled })
  }

  found.sort_by(reach => (reach.spoiled.size, reach.word[..]))
  found
}

spec fn Reach.is_right(self, grid: Grid, slot: Slot) -> Bool {
  is_within_reach(grid, Entry { slot, word: @word })
    and @spoiled == spoiled_slots(grid, Entry { slot, word: @word })
}

// Those of `words` that would fit `slot`, or be there, after one change to each crossing in turn.
pub fn reachable(grid: Grid, slot: Slot, words: [Text], crossings: [Slot]) -> Set<Text> {
  proved require are_crossings(grid, slot, crossings)
  claim every word: Text {
    result.has(word) == (words.has(word) and can_reach(grid, Entry { slot, word }, crossings))
  }

  next =
    crossings.first() else return Set.of(words.filter(word => is_clear(grid, Entry { slot, word })))

  // A word that a later crossing could never take would otherwise be tried after every change to
  // the earlier ones.
  var pending = words.list(), found = Set<Text>()
  prove every word in words {
    if can_reach(grid, Entry { slot, word }, crossings) {
      has_ending(grid, Entry { slot, word }, crossings)
    }
  } by {
    reaches_ending(grid, Entry { slot, word }, crossings)
  }

  for later in crossings[1..] {
    invariant every word in pending { words.has(word) }
    invariant every word in words {
      if can_reach(grid, Entry { slot, word }, crossings) { pending.has(word) }
    }

    pending = not_ruled_out(grid, slot, pending, later, crossings)
  }

  (steps, next_crossings, choices) =
    (slot.steps_to(next), Crossings.of(grid, next), words_of_length(next.length))
  var wanted = letters_at(pending, steps)
  for at, choice in choices {
    invariant every word in pending {
      words.has(word) and 0 <= steps < word.size and wanted.has(word[steps])
    }

    invariant every word in found {
      words.has(word) and can_reach(grid, Entry { slot, word }, crossings)
    }

    invariant every word in words {
      if can_reach(grid, Entry { slot, word }, crossings) { pending.has(word) or found.has(word) }
    }

    invariant every word in pending {
      every tried in choices[..at] { not is_step(grid, Entry { slot, word }, crossings, tried) }
    }

    if pending.is_empty() { break }
    if next_crossings.count_spoiled_by(choice) > 0 { continue }
    taken = letters_taken(choice, next.steps_to(slot), wanted)
    prove every word in pending {
      if is_step(grid, Entry { slot, word }, crossings, choice) { taken.has(word[steps]) }
    } by {
      step_unspoils(grid, Entry { slot, word }, crossings, choice)
    }

    if taken.is_empty() { continue }
    change = Entry { slot: next, word: choice }
    after = grid.with_entry(change) catch _ { continue }
    prove every word in pending {
      is_step(grid, Entry { slot, word }, crossings, choice)
        == can_reach(after, Entry { slot, word }, crossings[1..])
    } by {
      same_step(grid, Entry { slot, word }, crossings, choice, after)
    }

    helped = pending.filter(word => taken.has(word[steps]))
    found.add_all(reachable(after, slot, helped, crossings[1..]))
    pending.retain(word => not found.has(word))
    wanted = letters_at(pending, steps)
  }

  prove every word in pending { not can_reach(grid, Entry { slot, word }, crossings) } by {
    prove every after: Grid {
      if is_change(grid, Entry { slot: next, word: after.word_at(next) }, after) {
        not can_reach(after, Entry { slot, word }, crossings[1..])
      }
    } by {
      prove choices.has(after.word_at(next))
      prove not is_step(grid, Entry { slot, word }, crossings, after.word_at(next))
    }
  }

  found
}

// Whether the word is there already, or fits.
fn is_clear(grid: Grid, aim: Entry) -> Bool {
  claim result == can_reach(grid, aim, [])

  _ = grid.with_entry(aim) catch _ { return grid.word_at(aim.slot) == aim.word }
  true
}

// Those of the `letters` that could stand at `at`, and leave the word listed.
fn letters_taken(word: Str, at: Int, letters: [u8]) -> List<u8> {
  require 0 <= at < word.size
  claim every other: Text {
    if is_listed(other) and differs_only_at(word, other, at) and letters.has(other[at]) {
      result.has(other[at])
    }
  }

  letters.filter(letter => is_listed(with_letter(word, at, letter)))
}

// Whether writing `word` in the first of the crossings keeps `aim` within reach through the rest.
pub spec fn is_step(grid: Grid, aim: Entry, crossings: [Slot], word: Text) -> Bool {
  crossings.first() is some(slot) and any after: Grid {
    is_change(grid, Entry { slot, word }, after) and can_reach(after, aim, crossings[1..])
  }
}

// It doesn't matter which of the grids that look the same a step is taken to.
pub proof fn same_step(grid: Grid, aim: Entry, crossings: [Slot], word: Text, after: Grid) {
  require crossings.size > 0 and is_change(grid, Entry { slot: crossings[0], word }, after)
  claim is_step(grid, aim, crossings, word) == can_reach(after, aim, crossings[1..])

  prove every other: Grid {
    if is_change(grid, Entry { slot: crossings[0], word }, other)
        and can_reach(other, aim, crossings[1..]) {
      can_reach(after, aim, crossings[1..])
    }
  } by {
    same_change(grid, grid, Entry { slot: crossings[0], word }, other)
    same_reach(other, after, aim, crossings[1..])
  }
}

proof fn same_reach(one: Grid, other: Grid, aim: Entry, crossings: [Slot]) {
  require is_alike(one, other) and can_reach(one, aim, crossings)
  claim can_reach(other, aim, crossings)

  prove every change: Entry {
    every after: Grid {
      if is_change(one, change, after) { is_change(other, change, after) }
    }
  }
}

// No later step alters a crossing, so its own step has to leave it unspoiled.
pub proof fn step_unspoils(grid: Grid, aim: Entry, crossings: [Slot], word: Text) {
  require are_crossings(grid, aim.slot, crossings) and is_step(grid, aim, crossings, word)

  spec next = crossings[0]
  claim any ending: Text {
    is_listed(ending)
      and differs_only_at(word, ending, next.steps_to(aim.slot))
      and ending.get(next.steps_to(aim.slot)) == aim.word.get(aim.slot.steps_to(next))
  }

  prove every after: Grid {
    if is_change(grid, Entry { slot: next, word }, after)
        and can_reach(after, aim, crossings[1..]) {
      not spoils(after, aim, next)
    }
  } by {
    stays_unspoiled(after, aim, next, crossings[1..])
  }
}

pub proof fn stays_unspoiled(grid: Grid, aim: Entry, slot: Slot, crossings: [Slot]) {
  require are_crossings(grid, aim.slot, crossings) and can_reach(grid, aim, crossings)
  require grid.shape.slots.has(slot) and slot.crosses(aim.slot) and not crossings.has(slot)
  claim not spoils(grid, aim, slot)

  reaches_ending(grid, aim, crossings)
  prove every end: Ending {
    if is_ending(grid, aim, crossings, end) { not spoils(grid, aim, slot) }
  } by {
    alters_crossing(end.cleared, aim, end.done, slot)
    prove every steps in 0..slot.length {
      end.cleared.letter_at(slot.square(steps)) == grid.letter_at(slot.square(steps))
    } by {
      prove every crossing in crossings { not crossing.covers(slot.square(steps)) } by {
        keep_apart(grid.shape, crossing, slot, slot.square(steps))
      }
    }

    prove end.cleared.word_at(slot) == grid.word_at(slot)
  }
}

proof fn reaches_ending(grid: Grid, aim: Entry, crossings: [Slot]) {
  require can_reach(grid, aim, crossings)
  claim has_ending(grid, aim, crossings)

  if crossings.first() is some(next) {
    prove every after: Grid {
      if is_change(grid, Entry { slot: next, word: after.word_at(next) }, after)
          and can_reach(after, aim, crossings[1..]) {
        has_ending(grid, aim, crossings)
      }
    } by {
      reaches_ending(after, aim, crossings[1..])
      prove every end: Ending {
        if is_ending(after, aim, crossings[1..], end) { is_ending(grid, aim, crossings, end) }
      }
    }
  } else {
    prove if grid.word_at(aim.slot) == aim.word {
      is_ending(grid, aim, crossings, Ending { cleared: grid, done: grid })
    }

    prove every done: Grid {
      if is_change(grid, aim, done) {
        is_ending(grid, aim, crossings, Ending { cleared: grid, done })
      }
    }
  }
}
