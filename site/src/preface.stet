// The rules of the game, including the fine print on how the claims are read.
import widgets/dialog
import widgets/shortcuts

pub type Command = undo | contents | preface

pub const commands: List<shortcuts.Command<Command>> = [
  shortcuts.Command { id: :undo, label: "Undo the last change", keys: "mod+z" },
  shortcuts.Command { id: :contents, label: "Open the contents", keys: "c" },
  shortcuts.Command { id: :preface, label: "Open this page", keys: "?" },
]

pub view Preface(on.close) {
  <dialog.Dialog class="leaf" aria-label="How to play" on.close={on.close()}>
    <h2 tabindex="-1" autofocus>"Notes for the Assistant"</h2>
    <p>
      "Dame Augusta has published her history of the crossword. Where the crosswords disagree with it, you are to correct the crosswords."
    </p>
    <ol>
      <li>
        <b>"Replace one word at a time,"</b>" with another from the list. No word may appear twice."
      </li>
      <li>
        <b>"Keep every crossing sound."</b>
        " You may alter a shared letter if the other word becomes a listed word too, as when CAT becomes CAR and turns TOE into ROE. That is still one change."
        " A word spoils a crossing if it would turn the other word into something that is not listed. It is then blocked, and is pencilled with a question mark in that square."
      </li>
      <li>
        <b>"Make every claim true at once."</b>" Each change costs a footnote, unless you undo it."
        " Retract takes back any one change that no later one depends on."
      </li>
    </ol>
    <h3 class="small-caps">"Work it out in pencil"</h3>
    <ul>
      <li>
        <b>"The forecast."</b>
        " Point at a word on the card, or reach it with the keys, and the book shows in pencil what each claim would become. On a touch screen, tap a word to pencil it, and tap it again or press Write to write it."
      </li>
      <li>
        <b>"Making room."</b>
        " A word is within reach if one change to each crossing that it spoils would let it in. Choose it and press Make room, and the card takes you through them. Each step is a change, with its own footnote. Put the card away to give up."
      </li>
    </ul>
    <h3 class="small-caps">"The fine print"</h3>
    <ul>
      <li>
        "The north is the top two rows, and likewise round the compass. A word is there if any of its letters is."
      </li>
      <li>"A letter where two words cross is counted once. Y is not a vowel."</li>
      <li>"A word is whatever its tags say, and nothing else."</li>
      <li>
        "Search by letters or by subject to see the other blocked words, and what blocks them."
      </li>
    </ul>
    <div class="wide-only"><shortcuts.Sheet commands={commands}/></div>
    <footer><button class="primary" on.click={on.close()}>"Very good"</button></footer>
  </dialog.Dialog>
}
