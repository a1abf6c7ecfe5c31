import widgets/dialog
import ./study { Study }

view Page() {
  <div class="page light">
    <header>
      <hgroup>
        <h1>"The Book Is Never Wrong"</h1>
        <p>"It has been printed, so the crossword will have to change."</p>
      </hgroup>
    </header>
    <main><Study part={:chapter(1)}/></main>
    <dialog.ConfirmDialog/>
  </div>
}
