// The desk, where the book lies open beside the crossword that it's about.
import ./aim { Aim }
import ./aiming { aiming }
import ./attempts { Retraction }
import ./attention { attention }
import ./board { Evidence }
import ./book_page { BookPage }
import ./chapters { Chapter }
import ./cutting { Cutting, clue_id }
import ./forecast { Forecast }
import ./grid { Entry }
import ./ledger { Ledger }
import ./offers { Search }
import ./portrait { Historian }
import ./shape { Slot }
import ./stationery { Stationery }
import ./still_card { CardColumn }
import ./trail { Trail }
import ./word_card { WordCard }
import ./word_search { word_search }

pub view Desk(
  heading: Str,
  chapter: Chapter,
  trail: Trail,
  on.write: Entry,
  on.undo,
  on.retract: Retraction,
  on.start_again,
  on.publish,
) {
  var selected: Slot? = none
  var search = Search {}

  live grid = trail.latest()
  live making_room = aiming(chapter.puzzle.book, @grid, on.lapse: @player.turn(:letting_go))
  live words = word_search(@grid, @selected, @making_room.aim, @search)
  live player = attention(@words.offers, @words.list.active)

  live evidence = @player.ringed_claim.map(at => {
    statement = chapter.puzzle.book[at]
    Evidence { finding: statement.check(@grid), region: statement.region() }
  })

  live forecast = if @player.pencilled is some(offer) {
    Forecast.of(chapter.puzzle.book, @grid, offer.change)
  } else {
    none
  }

  // In a narrow window, the evidence for a claim may be out of sight.
  task reveal_evidence {
    restart on @player.pinned_claim

    if @player.pinned_claim is not none { Window.scroll_into_view("puzzle") }
  }

  // Nothing that was searched for or pencilled follows the card to another slot.
  fn turn_card(slot: Slot?, take aim: Aim?) {
    @player.turn(:new_card(if aim?.entry.slot == slot { aim?.entry.word } else { none }))
    @words.list.start_over()
    @making_room.aim_for(aim)
    (@selected, @search) = (slot, Search {})
  }

  fn reveal_slot() {
    Window.scroll_into_view("puzzle")

    // On a phone, the keyboard would cover the words to choose from.
    if not Window.matches_media("(pointer: coarse)") { Window.focus("letters") }
  }

  fn select(slot: Slot) {
    if @selected != slot { turn_card(slot, none) }
    reveal_slot()
  }

  fn follow(aim: Aim) {
    claim never uses Storage

    turn_card(aim.slot(), copy aim)
    reveal_slot()
  }

  fn put_card_away() {
    if @selected is some(slot) { Window.focus(clue_id(slot)) }
    turn_card(none, none)
  }

  fn write(change: Entry) {
    left = @making_room.after(change)
    on.write(change)
    if left is some(next) { return follow(next) }
    put_card_away()
    Window.scroll_into_view("book")
  }

  <div class="desk" on.keydown.escape={put_card_away()}>
    <BookPage
      heading={heading}
      chapter={chapter}
      grid={@grid}
      selected={@selected}
      forecast={@forecast}
      pinned={@player.pinned_claim}
      on.hover={@player.hover_claim(value)}
      on.press={@player.press_claim(value)}
    />
    <Cutting
      grid={@grid}
      original={trail.start()}
      evidence={@evidence}
      selected={@selected}
      pencilled={@player.drawn}
      on.select={select(value)}
    />
    <CardColumn class="side">
      <Historian puzzle={chapter.puzzle} trail={trail}/>
      if @selected is some(slot) {
        <WordCard
          key={slot}
          grid={@grid}
          slot={slot}
          aim={@making_room.aim}
          search={edit @search}
          words={@words}
          player={@player}
          would_win={@forecast?.wins == true}
          on.tap={still_card.reveal_tapped(@forecast)}
          on.write={write(value)}
          on.aim={follow(value)}
          on.undo={on.undo()}
          on.close={put_card_away()}
        />
      } else {
        <Ledger
          puzzle={chapter.puzzle}
          trail={trail}
          on.undo={on.undo()}
          on.retract={on.retract(value)}
          on.start_again={on.start_again()}
          on.publish={on.publish()}
        />
        <Stationery/>
      }
    </CardColumn>
  </div>
}
