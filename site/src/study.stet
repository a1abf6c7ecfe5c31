// One part of the book being played.
import widgets/dialog
import ./contents { Part }
import ./desk { Desk }
import ./grid { Entry }
import ./progress
import ./puzzle { agrees }
import ./trail { Trail }

pub view Study(part: Part) {
  live chapter = part.open()
  live trail = Trail.replay(@chapter.puzzle.start(), progress.changes_in(part))

  fn write(change: Entry) {
    longer = Trail.replay(@trail.start(), @trail.changes + [change])
    progress.save(part, longer.changes, is_won: agrees(@chapter.puzzle.book, longer.latest()))
  }

  fn undo() {
    progress.save(part, @trail.changes.first_items(max(@trail.changes.size - 1, 0)))
  }

  action start_again() {
    skip if running

    if await dialog.confirm("Peel off every change?", accept: "Peel them off") {
      progress.save(part, [])
    }
  }

  <Desk
    heading={part.heading()}
    chapter={@chapter}
    trail={@trail}
    on.write={write(value)}
    on.undo={undo()}
    on.start_again={start_again()}
  />
}
