// The page: a heading, and whichever part of the book the address asks for.
import icons { Icon }
import router
import widgets/dialog
import ./contents { Part }
import ./contents_page { ContentsPage }
import ./progress
import ./study { Study }

view Page() {
  // This is read just once, so that playing in another tab doesn't turn this one's page.
  var resumed = progress.last_played()
  var shows_contents = false

  live part = Part.from_key(router.query("part") else "") else @resumed

  <div class="page light">
    <header id="masthead">
      <hgroup>
        <h1>"The Book Is Never Wrong"</h1>
        <p>"It has been printed, so the crossword will have to change."</p>
      </hgroup>
      <button aria-label="Contents" on.click={@shows_contents = true}>
        <Icon name={icons.book_open}/>
        <span>"Contents"</span>
      </button>
    </header>
    <main><Study key={@part.key()} part={@part}/></main>
    if @shows_contents {
      <ContentsPage current={@part} on.close={@shows_contents = false}/>
    }
    <dialog.ConfirmDialog/>
  </div>
}
