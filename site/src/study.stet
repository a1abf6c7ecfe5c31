// One part of the book being played.
import widgets/dialog
import ./attempts { Retraction }
import ./contents { Part }
import ./desk { Desk }
import ./grid { Entry }
import ./offprint { Offprint }
import ./progress
import ./puzzle { Win }
import ./trail { Trail }

// What's shown while the puzzle stands won: its page, the desk for a moment, or the desk until the
// player asks for the page.
type Stage = published | pausing | at_desk

pub view Study(part: Part) {
  var stage = Stage.published

  live chapter = part.open()
  live trail = Trail.replay(@chapter.puzzle.start(), progress.changes_in(part))
  live win = Win.of(@chapter.puzzle, @trail)
  live is_won = @win is not none

  fn write(change: Entry) {
    progress.write(part, change)
    if @is_won { @stage = :pausing }
  }

  fn retract(retraction: Retraction) {
    progress.retract(part, retraction)
    if @is_won { @stage = :pausing }
  }

  // The player gets a moment to see the last claim turn true. This is a task so that it stops if
  // they turn to another part meanwhile.
  task publish_shortly {
    run while @stage == :pausing
    restart on @trail.changes

    await sleep(2s)
    if @is_won { publish() } else { @stage = :at_desk }
  }

  fn publish() {
    @stage = :published
    Window.focus("offprint")
    Window.scroll_to("masthead")
  }

  fn return_to_desk() {
    @stage = :at_desk
    Window.focus("ledger")
  }

  action start_again() {
    skip if running

    if await dialog.confirm("Peel off every change?", accept: "Peel them off") {
      progress.start_again(part)
    }
  }

  <div class="study">
    if @stage == :published and @win is some(win) {
      <Offprint
        heading={part.heading()}
        title={@chapter.title}
        opening={@chapter.opening}
        win={win}
      />
      <div class="after">
        <button on.click={return_to_desk()}>"Back to the desk"</button>
        <button on.click={Window.print()}>"Print"</button>
        <a class="button primary" href={part.next().address()}>"On to {part.next().heading()}"</a>
      </div>
    } else {
      <Desk
        heading={part.heading()}
        chapter={@chapter}
        trail={@trail}
        on.write={write(value)}
        on.undo={progress.undo(part)}
        on.retract={retract(value)}
        on.start_again={start_again()}
        on.publish={publish()}
      />
    }
  </div>
}
