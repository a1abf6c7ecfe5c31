// The desk, where the book lies open beside the crossword that it's about.
import ./board { Board, Evidence }
import ./book_page { BookPage }
import ./contents { Part }

pub view Desk(part: Part) {
  var pinned: Int? = none
  var hovered: Int? = none

  live chapter = part.open()
  live grid = @chapter.puzzle.start()
  live evidence = (if @hovered is none { @pinned } else { @hovered }).map(at => {
    statement = @chapter.puzzle.book[at]
    Evidence { finding: statement.check(@grid), region: statement.region() }
  })

  <div class="desk">
    <BookPage
      heading={part.heading()}
      chapter={@chapter}
      grid={@grid}
      pinned={edit @pinned}
      hovered={edit @hovered}
    />
    <section class="cutting" aria-label="The crossword">
      <Board grid={@grid} original={@chapter.puzzle.start()} evidence={@evidence}/>
    </section>
  </div>
}
