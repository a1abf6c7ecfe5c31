// The note on which the changes so far are listed, with the buttons that take them back.
import icons { Icon }
import ./attempts { Retraction }
import ./footnotes { footnotes }
import ./grid { Entry }
import ./puzzle { Puzzle, agrees }
import ./trail { Trail }
import ./wording

// Why the change `at` can't be retracted, which only holds while these are the `changes`.
data Objection { changes: List<Entry>, at: Int, text: Text }

pub view Ledger(
  puzzle: Puzzle,
  trail: Trail,
  on.undo,
  on.retract: Retraction,
  on.start_again,
  on.publish,
) {
  var objection: Objection? = none

  fn retract(at: Int) {
    _ = trail.without(at) catch dependent {
      text = wording.objection_to_retracting(trail, at, dependent)
      @objection = Objection { changes: trail.changes, at, text }
      Window.focus("retract-{at}")
      Window.scroll_into_view("change-{at}")
      return
    }

    @objection = none
    Window.focus("ledger")
    on.retract(Retraction { at, change: trail.changes[at] })
  }

  <section id="ledger" class="ledger" aria-label="Changes" tabindex="-1">
    <header>
      <h2>{trail.changes.size.with_noun("change", "changes")}</h2>
      <p class="par">"It can be done in {puzzle.par()}."</p>
    </header>
    if trail.changes.is_empty() {
      <div class="advice">
        <p>
          <b>"Press a word in the crossword"</b>
          " and replace it, until every claim in the book is true."
        </p>
        <p>
          "You may alter a crossing letter, so long as the other word becomes a listed word too. Each change will cost a footnote."
        </p>
      </div>
    } else {
      <div class="scroller">
        <ol>
          // A retraction gives every line a new button, since Stet only drops the rest of a double
          // click or tap if it lands on another control.
          for i, note in footnotes(trail) key (i, trail.changes.size) {
            place = trail.start().shape.name_of(note.change.slot)
            <li id="change-{i}">
              <div class="line">
                <span class="change">
                  <span><del>{note.was}</del>" {note.change.word}"</span>
                  " "
                  <small>{place}</small>
                </span>
                <button
                  id="retract-{i}"
                  class="link"
                  aria-label="Retract change {i + 1}, {note.change.word} at {place}"
                  on.click={retract(i)}
                  // Otherwise the rest of a double click would leave the focus here.
                  on.mousedown={event.prevent_default()}
                >
                  "Retract"
                </button>
              </div>
              if @objection is some(shown) and shown.at == i and shown.changes == trail.changes {
                <p class="objection" role="alert">{shown.text}</p>
              }
            </li>
          }
        </ol>
      </div>
    }
    <footer>
      <button class="small" disabled={trail.changes.is_empty()} on.click={on.undo()}>
        <Icon name={icons.undo_2}/>
        "Undo"
      </button>
      <button class="small" disabled={trail.changes.is_empty()} on.click={on.start_again()}>
        "Start again"
      </button>
      if agrees(puzzle.book, trail.latest()) {
        <button class="small primary" on.click={on.publish()}>"Publish"</button>
      }
    </footer>
  </section>
}
