// What's saved of the player's work, and the rules for changing it.
import json { Json }
import ./contents { Part, all_parts }
import ./grid { Entry, Grid, is_change }
import ./puzzle { Puzzle, Win }
import ./trail { Trail, replay_restores }

// A change to take back, and where it stood in the list. It has both, since another tab may have
// altered the list by the time that it's saved.
pub data Retraction { at: Int, change: Entry }

pub type Step = write(Entry) | undo | retract(Retraction) | start_again

// Only the changes are saved. The grid is got by replaying them, so no save can make it unsound.
// `best` is the fewest changes that the part has been won in.
data Attempt { changes: List<Entry> = [], best: Int? = none }

// The fields are private, so `take_step` is the only way for the page to alter them.
pub type Progress { attempts: Map<Text, Attempt> = Map(), last_played: Text = "" }

Attempt is Json
pub Progress is Json

pub fn Progress.new() -> Progress { Progress {} }

pub fn Progress.changes_in(self, part: Part) -> List<Entry> {
  @attempts.get(part.key())?.changes else []
}

pub fn Progress.best_in(self, part: Part) -> Int? { @attempts.get(part.key())?.best }

pub fn Progress.last_part(self) -> Part { Part.from_key(@last_played) else :chapter(1) }

// The chapters, and then the appendices that have been begun.
pub fn Progress.listed_parts(self) -> List<Part> {
  // The contents lead back to all of the player's work.
  claim every part: Part {
    if not @changes_in(part).is_empty() or @best_in(part) is not none { result.has(part) }
  }

  all_parts().filter(part => {
    part is :chapter(_) or not @changes_in(part).is_empty() or @best_in(part) is not none
  })
}

pub fn Progress.take_step(edit self, part: Part, step: Step) {
  spec kept = Trail.replay(part.open().puzzle.start(), old @changes_in(part))

  // Each step does just what it says, so retracting one change never costs another.
  claim match step {
    :write(change) if any after: Grid { is_change(kept.latest(), change, after) } =>
      @changes_in(part) == kept.changes + [change]
    :write(_) => @changes_in(part) == kept.changes
    :undo => @changes_in(part) == kept.changes[..max(kept.changes.size - 1, 0)]
    :retract(Retraction { at, change }) => @changes_in(part) == kept.changes
      or (kept.changes.get(at) == change
        and @changes_in(part) == kept.changes[..at] + kept.changes[at + 1..])
    :start_again => @changes_in(part).is_empty()
  }

  // A retraction goes through whenever the remaining changes could have been made.
  claim if step is :retract(Retraction { at, change }) and kept.changes.get(at) == change {
    every other: Trail {
      if other.start() == kept.start()
          and other.changes == kept.changes[..at] + kept.changes[at + 1..] {
        @changes_in(part) == other.changes
      }
    }
  }

  // A reload loses no change, after any step.
  claim if Trail.replay(kept.start(), @changes_in(part)) returns reloaded {
    reloaded.changes == @changes_in(part)
  }

  // Playing one part never disturbs another.
  claim every other: Part {
    other == part
      or (@changes_in(other) == old @changes_in(other) and @best_in(other) == old @best_in(other))
  }

  // A best score is only saved for changes that really win this part's puzzle.
  claim @best_in(part) == old @best_in(part) or any win: Win {
    identical(win.puzzle, part.open().puzzle)
      and win.trail.changes == @changes_in(part)
      and @best_in(part) == win.trail.changes.size
  }

  // Every such win counts.
  claim every win: Win {
    if identical(win.puzzle, part.open().puzzle) and win.trail.changes == @changes_in(part) {
      @best_in(part) is some(best) and best <= win.trail.changes.size
    }
  }

  // The score is never lost, and never gets worse.
  claim if old @best_in(part) is some(was) { @best_in(part) is some(now) and now <= was }

  @last_played = part.key()
  @attempts.get_or_insert(part.key(), Attempt {}).take_step(part.open().puzzle, step)
}

// The saved changes are replayed first, which drops any that aren't legal.
fn Attempt.take_step(edit self, puzzle: Puzzle, step: Step) {
  var trail = Trail.replay(puzzle.start(), @changes)
  match step {
    :write(change) => trail.add(change) catch _ {}
    :undo => trail.undo()
    :retract(Retraction { at, change }) => if trail.changes.get(at) == change {
      trail = trail.without(at) catch _ { trail }
    }
    :start_again => trail = Trail(puzzle.start())
  }

  proof replay_restores(trail)
  @changes = trail.changes
  if Win.of(puzzle, trail) is some(win) {
    @best = min(win.trail.changes.size, @best else Int.max_value())
  }
}
