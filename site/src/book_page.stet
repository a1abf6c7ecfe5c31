// The open page of the historian's book, with a verdict in the margin beside each claim.
import ./chapters { Chapter }
import ./grid { Grid }
import ./statement { Statement }
import ./wording

// `pinned` is the claim that was last pressed, and `hovered` the one that's under the pointer.
pub view BookPage(
  heading: Str,
  chapter: Chapter,
  grid: Grid,
  pinned: Int?,
  edit hovered: Int?,
  on.press: Int,
) {
  <section id="book" class="book" aria-label="The book">
    <p class="running-head small-caps">"A True History of the Crossword"</p>
    <hgroup>
      <p class="small-caps">{heading}</p>
      <h2>{chapter.title}</h2>
    </hgroup>
    <p class="opening">{chapter.opening}</p>
    <ol>
      for i, statement in chapter.puzzle.book key i {
        <li on.pointerenter={if not event.touch { @hovered = i }} on.pointerleave={@hovered = none}>
          <PrintedClaim
            statement={statement}
            grid={grid}
            is_pinned={pinned == i}
            on.press={on.press(i)}
          />
        </li>
      }
    </ol>
    <p class="aside">"Press a claim to ring its evidence in the grid."</p>
  </section>
}

view PrintedClaim(statement: Statement, grid: Grid, is_pinned: Bool, on.press) {
  live finding = statement.check(grid)

  <button
    class="plain claim"
    class.true={@finding.is_true}
    aria-pressed={is_pinned}
    on.click={on.press()}
  >
    <span class="verdict" key={@finding.is_true}>
      if @finding.is_true { "True" } else { "False" }
    </span>
    <span class="sentence">{wording.sentence(statement, grid.shape)}</span>
    <span class="remark">{wording.remark(statement, @finding, grid)}</span>
  </button>
}
