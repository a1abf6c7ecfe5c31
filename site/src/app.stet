// The page: a heading, and whichever part of the book the address asks for.
import icons { Icon }
import router
import widgets/dialog
import widgets/shortcuts
import ./contents { Part }
import ./contents_page { ContentsPage }
import ./preface { Command, Preface, commands }
import ./progress
import ./study { Study }

// No handler saves anything but a step of play, so they all keep to the rules in attempts.stet.
claim never uses Storage.set except [progress.save]

// No handler asks to start again unless the player has said yes. This doesn't limit undoing.
claim before progress.save(_, step) { step is not :start_again or dialog.confirm returned true }

type Leaf = contents | preface

view Page() {
  // This is read just once, so that playing in another tab doesn't turn this one's page.
  var resumed = progress.last_played()
  var open_leaf: Leaf? = none
  var listener = shortcuts.Listener()

  live part = Part.from_key(router.query("part") else "") else @resumed

  fn run(command: Command) {
    match command {
      :undo => progress.undo(@part)
      :contents => @open_leaf = :contents
      :preface => @open_leaf = :preface
    }
  }

  // There's no redo, so a key that's held down mustn't run through the whole game.
  fn press_key(key: KeyEvent) {
    if @listener.press(key, commands) is some(command) and not key.repeat { run(command) }
  }

  <div class="page light" on.keydown={press_key(event)}>
    <header id="masthead">
      <hgroup>
        <h1>"The Book Is Never Wrong"</h1>
        <p>"It has been printed, so the crossword will have to change."</p>
      </hgroup>
      <button aria-label="How to play" on.click={run(:preface)}>
        <Icon name={icons.feather}/>
        <span>"How to play"</span>
      </button>
      <button aria-label="Contents" on.click={run(:contents)}>
        <Icon name={icons.book_open}/>
        <span>"Contents"</span>
      </button>
    </header>
    <main><Study key={@part.key()} part={@part}/></main>
    if @open_leaf == :contents {
      <ContentsPage current={@part} on.close={@open_leaf = none}/>
    }
    if @open_leaf == :preface { <Preface on.close={@open_leaf = none}/> }
    <dialog.ConfirmDialog/>
  </div>
}
