// The published page: the book's claims run together as prose, with a footnote for every change.
import ./excuses { Excuse }
import ./grid { Entry }
import ./shape { Shape, Slot }
import ./statement { Statement }
import ./trail { Revision, Trail, are_knock_ons, knock_ons }
import ./wording

pub data Footnote { was: Text, change: Entry, knock_ons: List<Revision>, excuse: Excuse }

// A sentence, and the numbers of the footnotes that follow it.
pub data Passage { text: Text, marks: List<Int> = [] }

pub fn footnotes(trail: Trail) -> List<Footnote> {
  // There's one for every change, in order, and it owns up to the word that was replaced.
  claim result.size == trail.changes.size
  claim every at, note in result {
    note.change == trail.changes[at] and note.was == trail.grids[at].word_at(note.change.slot)
  }

  // It also owns up to each crossing word that went with it.
  claim every at, note in result {
    are_knock_ons(note.knock_ons, trail.grids[at], note.change, trail.grids[at + 1])
  }

  var notes = List<Footnote>()
  for at, change in trail.changes {
    was = trail.grids[at].word_at(change.slot)
    notes.push(Footnote {
      was,
      change,
      knock_ons: knock_ons(trail.grids[at], change, trail.grids[at + 1]),
      excuse: excuse_after(notes, was, change),
    })
  }

  notes
}

// No word in the grid is ever altered without a footnote that gives its old and new readings.
pub proof fn nothing_is_hidden(trail: Trail, at: Int, slot: Slot) {
  require 0 <= at < trail.changes.size and trail.grids[at].shape.slots.has(slot)

  spec was = trail.grids[at].word_at(slot)
  spec now = Entry { slot, word: trail.grids[at + 1].word_at(slot) }
  claim if footnotes(trail) returns notes {
    was == now.word
      or (notes[at].was == was and notes[at].change == now)
      or notes[at].knock_ons.has(Revision { was, now })
  }
}

// No excuse is used twice while there's a fresh one.
fn excuse_after(earlier: [Footnote], was: Str, change: Entry) -> Excuse {
  if earlier.find_last_where(note => note.change.slot == change.slot) is some(at) {
    return Excuse { form: "See note {at + 1}, which we regret." }
  }

  excuses.for_change(was, change.word)
      .first_where(excuse => not earlier.any(note => note.excuse.form == excuse.form))
    else Excuse { form: "We have run out of explanations." }
}

pub fn Footnote.correction(self, shape: Shape) -> Text {
  "At {shape.name_of(@change.slot)}, for {@was} read {@change.word}."
}

pub fn Footnote.text(self, shape: Shape) -> Text {
  apology = "{@correction(shape)} {@excuse.text()}"
  if @knock_ons.is_empty() { return apology }
  others = @knock_ons.map(other => "{other.was} has always been {other.now.word}")
  "{apology} It follows that {wording.series(others)}."
}

// Each claim is printed beside the mark of the change that made it true for good, and they're put
// in that order, so that the marks count up. A change that settled nothing hangs on the sentence
// before.
pub fn passages(opening: Str, book: [Statement], trail: Trail) -> List<Passage> {
  // Each footnote is marked once, and the marks count up.
  claim result.flat_map(passage => passage.marks) == range_list(1, trail.changes.size + 1)

  var found: List<Passage> = [Passage { text: opening }]
  for number in 1..trail.changes.size + 1 {
    invariant found.size > 0 and found.flat_map(passage => passage.marks) == range_list(1, number)

    found += settled_by(number, book, trail)
    spec unmarked = found
    found[found.size - 1].marks.push(number)
    proof marks_at_end(unmarked, found, number)
  }

  found + settled_by(0, book, trail)
}

// A mark that's put on the last passage comes after all the others.
proof fn marks_at_end(before: [Passage], after: [Passage], mark: Int) {
  spec last = before.size - 1

  require before.size == after.size > 0 and before[..last] == after[..last]
  require after[last].marks == before[last].marks + [mark]

  claim after.flat_map(passage => passage.marks)
    == before.flat_map(passage => passage.marks) + [mark]
}

// The claims that have been true ever since change `number`, or from the start if that's 0.
fn settled_by(number: Int, book: [Statement], trail: Trail) -> List<Passage> {
  claim every passage in result { passage.marks.is_empty() }

  book
    .filter(statement => {
      last_false = trail.grids.find_last_where(grid => not statement.check(grid).is_true)
      (last_false else -1) + 1 == number
    })
    .map(statement => Passage { text: wording.sentence(statement, trail.start().shape) })
}
