// The open page of the historian's book, with a verdict in the margin beside each claim.
import ./chapters { Chapter }
import ./forecast { Forecast, Ruling, longest_notes, ruling_on }
import ./grid { Grid }
import ./shape { Slot }
import ./statement { Statement }
import ./wording

// `pinned` is the claim that was last pressed, and `on.hover` hears which is under the pointer.
// `forecast` is for the word that's pencilled in the `selected` slot.
pub view BookPage(
  heading: Str,
  chapter: Chapter,
  grid: Grid,
  selected: Slot?,
  forecast: Forecast?,
  pinned: Int?,
  on.hover: Int?,
  on.press: Int,
) {
  live longest = selected.map(slot => longest_notes(chapter.puzzle.book, grid, slot))

  <section id="book" class="book" aria-label="The book">
    <p class="running-head small-caps">"A True History of the Crossword"</p>
    <hgroup>
      <p class="small-caps">{heading}</p>
      <h2>{chapter.title}</h2>
    </hgroup>
    <p class="opening">{chapter.opening}</p>
    <ol id="claims">
      for i, statement in chapter.puzzle.book key i {
        <li
          id="claim-{i}"
          on.pointerenter={if not event.touch { on.hover(i) }}
          on.pointerleave={on.hover(none)}
        >
          <PrintedClaim
            statement={statement}
            grid={grid}
            is_pinned={pinned == i}
            on.press={on.press(i)}
          >
            if @longest is some(notes) {
              <PencilNote
                ruling={if forecast is some(shown) { shown.rulings[i] } else { none }}
                longest={notes[i]}
              />
            }
          </PrintedClaim>
        </li>
      }
    </ol>
    <p class="aside">"Press a claim to ring its evidence in the grid."</p>
  </section>
}

view PrintedClaim(statement: Statement, grid: Grid, is_pinned: Bool, children: view(), on.press) {
  live ruling = ruling_on(statement, grid)

  <button
    class="plain claim"
    class.true={@ruling.is_true}
    aria-pressed={is_pinned}
    on.click={on.press()}
  >
    <span class="verdict" key={@ruling.is_true}>
      if @ruling.is_true { "True" } else { "False" }
    </span>
    <span class="sentence">{wording.sentence(statement, grid.shape)}</span>
    <span class="note">{@ruling.note}</span>
    children()
  </button>
}

// It takes the room of the `longest` note whatever it shows, so that the claims keep still.
view PencilNote(ruling: Ruling?, longest: Str) {
  <span class="room" data-longest={longest}>
    if ruling is some(shown) {
      <span class="forecast">
        <span class="sr-only">"Would be "</span>
        <b>
          if shown.is_true { "True" } else { "False" }
        </b>
        <span>{shown.note}</span>
      </span>
    }
  </span>
}
