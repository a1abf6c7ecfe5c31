// What the player has done in each part of the book, which is kept in the browser.
import json { Json }
import storage
import ./contents { Part }
import ./grid { Entry }

// Only the changes are saved. The grid is got by replaying them, so no save can make it unsound.
// `best` is the fewest changes that the part has been won in.
data Attempt { changes: List<Entry> = [], best: Int? = none }
data Progress { attempts: Map<Text, Attempt> = Map(), last_played: Text = "" }

Attempt is Json
Progress is Json

live saved = storage.slot("the-book-is-never-wrong", Progress {})

pub fn changes_in(part: Part) -> List<Entry> {
  @saved.value.attempts.get(part.key())?.changes else []
}

pub fn best_in(part: Part) -> Int? { @saved.value.attempts.get(part.key())?.best }

pub fn last_played() -> Part { Part.from_key(@saved.value.last_played) else :chapter(1) }

pub fn save(part: Part, changes: [Entry], is_won: Bool = false) {
  @saved.change(progress => {
    progress.last_played = part.key()
    edit attempt = progress.attempts.get_or_insert(part.key(), Attempt {})
    attempt.changes = changes
    if is_won {
      attempt.best = min(changes.size, attempt.best else changes.size)
    }
  })
}
