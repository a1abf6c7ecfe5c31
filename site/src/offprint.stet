// The scholarly page that's published once the crossword agrees with the book.
import ./board { Board }
import ./footnotes { footnotes, passages }
import ./puzzle { Win }
import ./wording

pub view Offprint(heading: Str, title: Str, opening: Str, win: Win) {
  <article id="offprint" class="offprint" tabindex="-1" aria-label="The published page">
    <p class="running-head small-caps">"A True History of the Crossword · Second impression"</p>
    <hgroup>
      <p class="small-caps">{heading}</p>
      <h2>{title}</h2>
      <p class="byline">"by Dame Augusta Quill, who has not altered a word"</p>
    </hgroup>
    <div class="body">
      <p class="prose">
        for i, passage in passages(opening, win.puzzle.book, win.trail) key i {
          {passage.text}
          if not passage.marks.is_empty() {
            <sup>{passage.marks.map(mark => "{mark}").join(", ")}</sup>
          }
          " "
        }
        "The specimen, reproduced here, bears me out in every particular."
      </p>
      <figure>
        <Board grid={win.trail.latest()} original={win.trail.start()}/>
        <figcaption>"The crossword, exactly as it has always been."</figcaption>
        <Seal/>
      </figure>
    </div>
    <ol class="footnotes" aria-label="Footnotes">
      for i, note in footnotes(win.trail) key i { <li>{note.text(win.trail.start().shape)}</li> }
    </ol>
    <p class="review">{review(win.trail.changes.size, win.puzzle.par())}</p>
  </article>
}

fn review(changes: Int, par: Int) -> Text {
  count = wording.capitalised(wording.spelled(changes))
  expected = wording.spelled(par)
  if changes < par {
    return "{count} footnotes, where {expected} were expected. The publishers are astonished."
  }

  if changes == par {
    return "{count} footnotes, just as expected. The publishers are relieved."
  }

  "{count} footnotes. The publishers had hoped for {expected}."
}

view Seal() {
  <svg class="seal" viewBox="-50 -50 100 100" aria-hidden={true}>
    <circle r="47" stroke-width="3"/>
    <circle r="30"/>
    <path id="seal-rim" d="M0 35A35 35 0 1 1 0.01 35" stroke="none"/>
    <text class="motto">
      <textPath href="#seal-rim" textLength="214">"★ THE BOOK IS NEVER WRONG"</textPath>
    </text>
    <text class="verdict-word" y="6">"Q.E.D."</text>
  </svg>
}
