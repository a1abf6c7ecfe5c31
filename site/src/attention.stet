// The word that's pencilled and forecast is the one that the player last turned to. The grid has
// room for that word or for one claim's rings, so they take turns in the same way.
import ./offers { Offer }

// What the player can do on the card that bears on the pencil.
pub type Turn =
  // The card has turned to another slot, which may have an aim that there's now room for.
  | new_card(aim: Text?)
  // The mouse has moved, or something has been scrolled under it.
  | mouse
  | arrow
  | tap(word: Text)
  | typing(letters: Text)
  | subject
  | into_field(letters: Text)
  | out_of_field
  // A word has been refused, or the aim has ended.
  | letting_go

// The three ways of being on a word, in the order in which they outrank each other.
data Grip {
  // The keys scroll the list too, and a word that they bring under a resting mouse doesn't count.
  is_pointing: Bool = false,
  // The list always has an active word, but it only counts once the keys have been used.
  is_browsing: Bool = false,
  // A finger can't rest on a word, so the one that it taps is held. So is an aim.
  held: Text? = none,
}

// Whatever a turn doesn't set or keep here is given up.
fn Grip.after(self, turn: Turn) -> Grip {
  match turn {
    :new_card(aim) => Grip { held: aim }
    :mouse => Grip { ..self, is_pointing: true }
    :arrow => Grip { is_browsing: true }
    :tap(word) => Grip { held: word }
    :typing(letters) => Grip { is_browsing: not letters.is_blank() }
    :subject => Grip { is_browsing: @is_browsing }
    :into_field(letters) => Grip { is_browsing: not letters.is_blank(), held: @held }
    :out_of_field => Grip { ..self, is_browsing: false }
    :letting_go => Grip { ..self, held: none }
  }
}

// `offers` are the card's words, and `active_row` is the keys' place among them.
pub helper attention(offers: [Offer], active_row: Int?) {
  // These keep words and not offers, since the grid can change while the card is open.
  var grip = Grip {}
  var under_mouse: Text? = none

  pub var pinned_claim: Int? = none
  var hovered_claim: Int? = none
  var is_rubbed_out = false

  // This counts the turns that go to a word, since the card may have been on it all along.
  var turns_to_word = 0

  live pointed = if @grip.is_pointing { @under_mouse } else { none }
  pub live is_browsing = @grip.is_browsing
  pub live held_row = row_of(@grip.held)

  live considered_row = if @pointed is not none {
    row_of(@pointed)
  } else if @is_browsing and active_row is not none {
    active_row
  } else {
    @held_row
  }

  // The word that the card is on, even while a claim has taken its place in the grid.
  pub live considered = if @considered_row is some(row) { offers.get(row) } else { none }

  // Pressing a claim rubs the pencil out. Pointing at one only hides it, and leaves its forecast.
  pub live pencilled = if @is_rubbed_out { none } else { @considered }
  pub live drawn = if @hovered_claim is none { @pencilled } else { none }
  pub live ringed_claim = if @hovered_claim is none { @pinned_claim } else { @hovered_claim }

  // Write or a second tap writes the held word, but only if it fits and is showing in pencil.
  live is_held_pencilled = @pencilled?.change.word == @grip.held

  pub live held_to_write = if @is_held_pencilled and @pencilled?.fits() == true {
    @grip.held
  } else {
    none
  }

  // A screen reader is given this row, so it's the one that Enter would write from the keys.
  pub live announced_row = if @is_browsing or @held_row is none { active_row } else { @held_row }

  fn row_of(word: Text?) -> Int? { offers.find_where(offer => word == offer.change.word) }

  // A word takes the grid back from a claim when the card comes to it, or the player turns to it.
  // This is a task because a handler sees the `offers` as they were before it changed the search.
  task put_word_first {
    restart on @considered, @turns_to_word

    claim never uses Storage

    if @considered is not none { (@is_rubbed_out, @hovered_claim) = (false, none) }
  }

  // The grid, the stamps and the score all come from storage, so what can't reach it can't alter
  // them.
  pub fn turn(how: Turn) {
    claim never uses Storage

    @grip = @grip.after(how)
    if how is :new_card(_) { @under_mouse = none }
    if how is :arrow | :tap(_) | :typing(_) or (how is :mouse and @pointed is not none) {
      (@is_rubbed_out, @turns_to_word) = (false, @turns_to_word + 1)
    }
  }

  // The mouse or the list may have moved, so this doesn't count as a turn.
  pub fn hover_word(word: Text?) {
    claim never uses Storage

    @under_mouse = word
  }

  pub fn hover_claim(at: Int?) { @hovered_claim = at }

  pub fn press_claim(at: Int) {
    @pinned_claim = if @pinned_claim == at { none } else { some(at) }
    (@is_rubbed_out, @hovered_claim) = (true, none)
  }
}
