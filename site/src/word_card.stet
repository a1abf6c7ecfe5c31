// The index card on which the player looks for a word to put in the chosen slot.
import icons { Icon }
import widgets/shortcuts
import ./aim { Aim }
import ./attention { Turn, attention }
import ./grid { Entry, Grid }
import ./lexicon
import ./notices { Notices }
import ./offer_list { OfferList }
import ./offers { Offer, Search }
import ./shape { Slot }
import ./word_search { word_search }

// These scroll the list while it has the focus itself.
const scrolling_keys: List<Str> = ["ArrowDown", "ArrowUp", "PageDown", "PageUp", "Home", "End", " "]

// The card lists the `words` that match the `search`, and tells `player` how they turn among them.
// `on.tap` hears that a finger has pencilled a word, and `on.write` of the word that's chosen.
// `aim` is the word that room is being made for, and `on.aim` hears of a new one.
pub view WordCard(
  grid: Grid,
  slot: Slot,
  aim: Aim?,
  edit search: Search,
  words: word_search,
  player: attention,
  would_win: Bool,
  on.tap,
  on.write: Entry,
  on.aim: Aim,
  on.undo,
  on.close,
) {
  var tried: Entry? = none
  var is_touching = false
  var was_led_here = aim is not none

  task reveal_aim {
    if player.held_row is some(row) { Window.scroll_into_view(words.list.option_id(row)) }
  }

  // Wherever the wheel is turned, it may bring a word under the mouse.
  task follow_wheel {
    loop {
      await Window.wait_for(["wheel"])
      player.turn(:mouse)
    }
  }

  fn try_word(word: Str) {
    change = Entry { slot, word }
    _ = grid.with_entry(change) catch _ {
      @tried = change
      player.turn(:letting_go)
      return
    }

    on.write(change)
  }

  fn write_held() {
    if player.held_to_write is some(word) { try_word(word) }
  }

  fn pick(offer: Offer) {
    is_first_tap = @is_touching and player.held_to_write != offer.change.word
    if not is_first_tap { return try_word(offer.change.word) }

    // A blocked word has no second tap to wait for, so it's refused at once.
    @tried = if offer.fits() { none } else { offer.change }
    player.turn(:tap(offer.change.word))
    on.tap()
  }

  fn search_again(how: Turn) {
    @tried = none
    words.list.start_over()
    player.turn(how)
  }

  fn press_key(key: KeyEvent) {
    // A step leaves the focus in the next card's field, which would keep Ctrl+Z for itself.
    if @was_led_here and @search.letters.is_empty() and shortcuts.keys_of(key) == "mod+z" {
      key.prevent_default()
      if not key.repeat { on.undo() }
    }

    match key.key {
      "Enter" => press_enter(key)
      "ArrowDown" | "ArrowUp" => press_arrow(key)
      else => return
    }

    key.prevent_default()
  }

  fn press_enter(key: KeyEvent) {
    if player.is_browsing {
      try_word(player.considered?.change.word else @search.word())
    } else if not key.repeat {
      // The Enter that wrote the last step may still be down.
      write_held()
    }
  }

  // The first arrow only takes up the list's active word.
  fn press_arrow(key: KeyEvent) {
    if player.is_browsing { _ = words.list.press(key) } else { words.list.reveal_active() }
    player.turn(:arrow)

    // The row may be too far off to have been drawn.
    if words.list.active is some(row)
        and words.offers.get(row) is some(offer)
        and not offer.fits() {
      Window.reveal_row(words.list.id, offer.change.word)
    }
  }

  <section class="index-card" aria-label="Replacements">
    <header>
      <h2>"{grid.shape.name_of(slot)}: instead of " <b>{grid.word_at(slot)}</b></h2>
      <button class="ghost icon small" aria-label="Put the card away" on.click={on.close()}>
        <Icon name={icons.x}/>
      </button>
    </header>
    if words.are_steps and aim is some(goal) {
      <p class="aim">
        "Making room for " <b>{goal.entry.word}</b> " at {grid.shape.name_of(goal.entry.slot)}."
      </p>
    }
    <div class="search">
      <input
        id="letters"
        role="combobox"
        aria-label="Letters or a word"
        aria-expanded={true}
        aria-autocomplete="list"
        aria-controls={words.list.id}
        aria-activedescendant={player.announced_row.map(row => words.list.option_id(row))}
        placeholder="Letters or a word"
        autocomplete="off"
        spellcheck="false"
        value={edit @search.letters}
        on.input={search_again(:typing(@search.letters))}
        on.keydown={press_key(event)}
        on.focus={player.turn(:into_field(@search.letters))}
        on.blur={player.turn(:out_of_field)}
      />
      <select aria-label="Subject" value={edit @search.tag} on.change={search_again(:subject)}>
        <option value="">"any subject"</option>
        for subject in lexicon.subjects { <option value={subject.name}>{subject.plural}</option> }
      </select>
    </div>
    <Notices
      grid={grid}
      search={@search}
      offers={words.offers}
      are_steps={words.are_steps}
      tried={@tried}
      would_win={would_win}
      can_write={player.held_to_write is not none}
      on.write={write_held()}
      on.aim={on.aim(value)}
    />
    <OfferList
      list={words.list}
      offers={words.offers}
      shape={grid.shape}
      announced_row={player.announced_row}
      held_row={if player.is_browsing { none } else { player.held_row }}
      is_browsing={player.is_browsing}
      on.hover={player.hover_word(value)}
      on.pick={pick(value)}
      on.pointermove={if not event.touch { player.turn(:mouse) }}
      on.keydown={if scrolling_keys.has(event.key) { player.turn(:mouse) }}
      on.pointerdown={@is_touching = event.touch or event.pen}
      // A mouse leaves the focus in the field, and a finger puts the keyboard away.
      on.mousedown={if not @is_touching { event.prevent_default() }}
    />
  </section>
}
