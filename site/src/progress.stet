// What the player has done in each part of the book, which is kept in the browser.
import json { Json }
import storage
import ./contents { Part }
import ./grid { Entry }
import ./puzzle { agrees }
import ./trail { Trail }

// Only the changes are saved. The grid is got by replaying them, so no save can make it unsound.
// `best` is the fewest changes that the part has been won in.
data Attempt { changes: List<Entry> = [], best: Int? = none }
data Progress { attempts: Map<Text, Attempt> = Map(), last_played: Text = "" }

Attempt is Json
Progress is Json

live saved = storage.slot("the-book-is-never-wrong", Progress {})

pub fn changes_in(part: Part) -> List<Entry> {
  @saved.value.attempts.get(part.key())?.changes else []
}

pub fn best_in(part: Part) -> Int? { @saved.value.attempts.get(part.key())?.best }

pub fn last_played() -> Part { Part.from_key(@saved.value.last_played) else :chapter(1) }

pub fn write(part: Part, change: Entry) { revise(part, (edit changes) => changes.push(change)) }

pub fn undo(part: Part) { revise(part, (edit changes) => _ = changes.pop()) }

pub fn start_again(part: Part) { revise(part, (edit changes) => changes.clear()) }

// The changes are replayed before and after they're edited, which drops any that aren't legal.
fn revise(part: Part, edit_changes: pure fn(edit List<Entry>)) {
  puzzle = part.open().puzzle
  @saved.change(progress => {
    progress.last_played = part.key()
    edit attempt = progress.attempts.get_or_insert(part.key(), Attempt {})
    var changes = Trail.replay(puzzle.start(), attempt.changes).changes
    edit_changes(edit changes)
    trail = Trail.replay(puzzle.start(), changes)
    attempt.changes = trail.changes
    if agrees(puzzle.book, trail.latest()) {
      attempt.best = min(trail.changes.size, attempt.best else Int.max_value())
    }
  })
}
