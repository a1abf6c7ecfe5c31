// What the player has done in each part of the book, which is kept in the browser.
import storage
import ./attempts { Progress, Retraction, Step }
import ./contents { Part }
import ./grid { Entry }

live saved = storage.slot("the-book-is-never-wrong", Progress())

pub fn changes_in(part: Part) -> List<Entry> { @saved.value.changes_in(part) }

pub fn best_in(part: Part) -> Int? { @saved.value.best_in(part) }

pub fn listed_parts() -> List<Part> { @saved.value.listed_parts() }

pub fn last_played() -> Part { @saved.value.last_part() }

pub fn write(part: Part, change: Entry) { save(part, :write(change)) }

pub fn undo(part: Part) { save(part, :undo) }

pub fn retract(part: Part, retraction: Retraction) { save(part, :retract(retraction)) }

pub fn start_again(part: Part) { save(part, :start_again) }

fn save(part: Part, step: Step) { @saved.change(progress => progress.take_step(part, step)) }
