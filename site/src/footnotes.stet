// The published page: the book's claims run together as prose, with a footnote for every change.
import ./excuses
import ./grid { Entry }
import ./shape { Shape }
import ./statement { Statement }
import ./trail { Revision, Trail, knock_ons }
import ./wording

pub data Footnote { was: Text, change: Entry, knock_ons: List<Revision>, excuse: Text }

// A sentence, and the numbers of the footnotes that follow it.
pub data Passage { text: Text, marks: List<Int> = [] }

pub fn footnotes(trail: Trail) -> List<Footnote> {
  // There's one for every change, in order, and it owns up to the word that was replaced.
  claim result.size == trail.changes.size
  claim every at, note in result {
    note.change == trail.changes[at] and note.was == trail.grids[at].word_at(note.change.slot)
  }

  var notes = List<Footnote>()
  for at, change in trail.changes {
    was = trail.grids[at].word_at(change.slot)
    notes.push(Footnote {
      was,
      change,
      knock_ons: knock_ons(trail.grids[at], change, trail.grids[at + 1]),
      excuse: excuse_after(notes, was, change),
    })
  }

  notes
}

// No excuse is used twice while there's a fresh one.
fn excuse_after(earlier: [Footnote], was: Str, change: Entry) -> Text {
  if earlier.find_last_where(note => note.change.slot == change.slot) is some(at) {
    return "See note {at + 1}, which we regret."
  }

  excuses.for_change(was, change.word)
      .first_where(text => not earlier.any(note => note.excuse == text))
    else "We have run out of explanations."
}

pub fn Footnote.correction(self, shape: Shape) -> Text {
  "At {shape.name_of(@change.slot)}, for {@was} read {@change.word}."
}

pub fn Footnote.text(self, shape: Shape) -> Text {
  apology = "{@correction(shape)} {@excuse}"
  if @knock_ons.is_empty() { return apology }
  others = @knock_ons.map(other => "{other.was} has always been {other.now.word}")
  "{apology} It follows that {wording.series(others)}."
}

// Each claim is printed beside the mark of the change that made it true for good, and they're put
// in that order, so that the marks count up. A change that settled nothing hangs on the sentence
// before.
pub fn passages(opening: Str, book: [Statement], trail: Trail) -> List<Passage> {
  var found: List<Passage> = [Passage { text: opening }]
  for number in 1..=trail.changes.size {
    found += settled_by(number, book, trail)
    found[found.size - 1].marks.push(number)
  }

  found + settled_by(0, book, trail)
}

// The claims that have been true ever since change `number`, or from the start if that's 0.
fn settled_by(number: Int, book: [Statement], trail: Trail) -> List<Passage> {
  book
    .filter(statement => {
      last_false = trail.grids.find_last_where(grid => not statement.check(grid).is_true)
      (last_false else -1) + 1 == number
    })
    .map(statement => Passage { text: wording.sentence(statement, trail.start().shape) })
}
