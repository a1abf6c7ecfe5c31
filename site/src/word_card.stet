// The index card on which the player looks for a word to put in the chosen slot.
import icons { Icon }
import widgets/combobox
import widgets/shortcuts
import ./aim { Aim }
import ./grid { Entry, Grid }
import ./lexicon { Tag }
import ./notices { Notices }
import ./offer_list { OfferList }
import ./offers { Offer, Search, offers_among, offers_for }
import ./reach { words_within_reach }
import ./shape { Slot }

// These scroll the list while it has the focus itself.
const scrolling_keys: List<Str> = ["ArrowDown", "ArrowUp", "PageDown", "PageUp", "Home", "End", " "]

// `on.pencil` hears which word the player is considering, and `on.write` the one that's chosen.
// `on.tap` hears of a word that a finger has pencilled. `pencilled` is what the desk shows.
// `aim` is the word that room is being made for, and `on.aim` hears of a new one.
pub view WordCard(
  grid: Grid,
  slot: Slot,
  aim: Aim?,
  pencilled: Offer?,
  would_win: Bool,
  on.pencil: Offer?,
  on.tap: Offer,
  on.write: Entry,
  on.aim: Aim,
  on.undo,
  on.close,
) {
  var letters = ""
  var tag: Tag? = none

  // These keep no verdict on their words, since the grid can change while the card is open.
  var tried: Entry? = none
  var under_mouse: Text? = none

  // Whether the player last used the mouse or scrolled. The keys scroll the list too, and a word
  // that they bring under a resting mouse isn't pointed at.
  var is_pointing = false

  // A finger can't rest on a word, so the one that it taps is held in pencil. So is an aim, once
  // there's room for it.
  var held: Text? = if aim?.entry.slot == slot { aim?.entry.word } else { none }
  var is_touching = false
  var was_led_here = aim is not none

  // The list's first word is always active, but that doesn't count until the keys have been used,
  // or while the focus is outside the field.
  var is_browsing = false

  live search = Search { letters: @letters, tag: @tag }
  live steps = if aim is some(goal) and goal.entry.slot != slot { some(goal.steps()) } else { none }
  live in_reach = if @steps is none { words_within_reach(grid, slot) } else { [] }
  live offers = if @steps is some(steps) {
    offers_among(grid, steps, @search)
  } else {
    offers_for(grid, slot, @search, @in_reach)
  }

  live list = combobox.choices(@offers, mode: :always_open, on.pick: pick(value))
  live active = if @is_browsing and @list.active is some(at) { @offers.get(at) } else { none }
  live pointed = if @is_pointing { @under_mouse } else { none }
  live considered = if @pointed is none and @active is not none {
    @active
  } else {
    wanted = if @pointed is none { @held } else { @pointed }
    @offers.first_where(offer => wanted == offer.change.word)
  }

  live held_at = @offers.find_where(offer => @held == offer.change.word)

  // A screen reader is given this word, so it's the one that Enter would write from the keys.
  live selected = if @is_browsing or @held_at is none { @list.active } else { @held_at }

  live can_write_held = pencilled is some(offer) and offer.fits() and @held == offer.change.word

  task show_aim {
    restart on aim

    if aim is none { @held = none }
    if @held_at is some(at) { Window.scroll_into_view(@list.option_id(at)) }
  }

  task show_pencilled {
    restart on @considered

    on.pencil(@considered)
  }

  // Wherever the wheel is turned, it may bring a word under the mouse.
  task follow_wheel {
    loop {
      await Window.wait_for(["wheel"])
      turn_to_mouse()
    }
  }

  // A claim may have taken the word's place in the grid, though the card never left the word.
  fn pencil_again() {
    if @considered is not none { on.pencil(@considered) }
  }

  fn turn_to_mouse() {
    @is_pointing = true
    if @pointed is not none { pencil_again() }
  }

  fn try_word(word: Str) {
    change = Entry { slot, word }
    _ = grid.with_entry(change) catch _ {
      (@tried, @held) = (change, none)
      return
    }

    on.write(change)
  }

  fn pick(offer: Offer) {
    is_second_tap = @can_write_held and @held == offer.change.word
    if @is_touching and not is_second_tap { hold(offer) } else { try_word(offer.change.word) }
  }

  // A blocked word has no second tap to wait for, so it's refused at once.
  fn hold(offer: Offer) {
    (@held, @is_pointing, @is_browsing) = (offer.change.word, false, false)
    @tried = if offer.fits() { none } else { offer.change }
    on.tap(offer)
  }

  fn write_held() {
    if @can_write_held and @held is some(word) { try_word(word) }
  }

  fn search_again() {
    (@tried, @is_pointing, @held) = (none, false, none)
    @list.start_over()
  }

  fn turn_to_field() {
    (@is_pointing, @is_browsing) = (false, not @letters.is_blank())
  }

  fn press_key(key: KeyEvent) {
    // A step leaves the focus in the next card's field, which would keep Ctrl+Z for itself.
    if @was_led_here and @letters.is_empty() and shortcuts.keys_of(key) == "mod+z" {
      key.prevent_default()
      if not key.repeat { on.undo() }
    }

    if key.key is not "ArrowDown" | "ArrowUp" | "Enter" { return }
    key.prevent_default()
    if key.key == "Enter" {
      if @is_browsing {
        try_word(@considered?.change.word else @search.word())
      } else if not key.repeat {
        // The Enter that wrote the last step may still be down.
        write_held()
      }

      return
    }

    (@is_pointing, @held) = (false, none)
    if @is_browsing { _ = @list.press(key) } else { @list.reveal_active() }
    @is_browsing = true
    pencil_again()

    // The row may be too far off to have been drawn.
    if @active is some(offer) and not offer.fits() {
      Window.reveal_row(@list.id, offer.change.word)
    }
  }

  <section class="index-card" aria-label="Replacements">
    <header>
      <h2>"{grid.shape.name_of(slot)}: instead of " <b>{grid.word_at(slot)}</b></h2>
      <button class="ghost icon small" aria-label="Put the card away" on.click={on.close()}>
        <Icon name={icons.x}/>
      </button>
    </header>
    if @steps is not none and aim is some(goal) {
      <p class="aim">
        "Making room for " <b>{goal.entry.word}</b> " at {grid.shape.name_of(goal.entry.slot)}."
      </p>
    }
    <div class="search">
      <input
        id="letters"
        role="combobox"
        aria-label="Letters or a word"
        aria-expanded={true}
        aria-autocomplete="list"
        aria-controls={@list.id}
        aria-activedescendant={@selected.map(at => @list.option_id(at))}
        placeholder="Letters or a word"
        autocomplete="off"
        spellcheck="false"
        value={edit @letters}
        on.input={
          search_again()
          turn_to_field()
          pencil_again()
        }
        on.keydown={press_key(event)}
        on.focus={turn_to_field()}
        on.blur={@is_browsing = false}
      />
      <select aria-label="Subject" value={edit @tag} on.change={search_again()}>
        <option value="">"any subject"</option>
        for subject in lexicon.subjects { <option value={subject.name}>{subject.plural}</option> }
      </select>
    </div>
    <Notices
      grid={grid}
      search={@search}
      offers={@offers}
      are_steps={@steps is not none}
      tried={@tried}
      would_win={would_win}
      can_write={@can_write_held}
      on.write={write_held()}
      on.aim={on.aim(value)}
    />
    <OfferList
      list={@list}
      offers={@offers}
      shape={grid.shape}
      selected={@selected}
      held={if @is_browsing { none } else { @held }}
      is_browsing={@is_browsing}
      on.hover={@under_mouse = value}
      on.pointermove={if not event.touch { turn_to_mouse() }}
      on.keydown={if scrolling_keys.has(event.key) { turn_to_mouse() }}
      on.pointerdown={@is_touching = event.touch or event.pen}
      // A mouse leaves the focus in the field, and a finger puts the keyboard away.
      on.mousedown={if not @is_touching { event.prevent_default() }}
    />
  </section>
}
