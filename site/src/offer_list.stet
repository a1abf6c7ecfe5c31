// The list of words on the card. The combobox supplies its keys, but its rows are drawn here, since
// over a thousand words can be within reach, and drawing them all would keep the player waiting.
import widgets/combobox
import ./offers { Offer }
import ./shape { Shape }
import ./tags { Tags }
import ./wording { series }

// `offers` are the list's options, and `held_row` is one to keep marked. The `announced_row` is
// only marked while `is_browsing`. `on.hover` hears which word is under the mouse, whichever of
// the two has moved.
pub view OfferList(
  list: combobox.choices<Offer>,
  offers: [Offer],
  shape: Shape,
  announced_row: Int?,
  held_row: Int?,
  is_browsing: Bool,
  on.hover: Text?,
  on.pick: Offer,
  ...div,
) {
  <div
    id={list.id}
    class="offers"
    class.browsing={is_browsing}
    role="listbox"
    aria-label="Words"
    on.pointerover={on.hover(none)}
    on.pointerleave={on.hover(none)}
    ...
  >
    for at, offer in offers if offer.fits() key offer.change.word {
      <OfferRow
        list={list}
        at={at}
        offer={offer}
        shape={shape}
        is_announced={announced_row == at}
        is_held={held_row == at}
        on.hover={on.hover(value)}
        on.pick={on.pick(offer)}
      />
    }
    for at, offer in offers if not offer.fits() key offer.change.word row_height 32 {
      if at == 0 or heading_for(offers[at - 1]) != heading_for(offer) {
        <p class="divider small-caps">{heading_for(offer)}</p>
      }
      <OfferRow
        list={list}
        at={at}
        offer={offer}
        shape={shape}
        is_announced={announced_row == at}
        is_held={held_row == at}
        on.hover={on.hover(value)}
        on.pick={on.pick(offer)}
      />
    }
  </div>
}

fn heading_for(offer: Offer) -> Text {
  match offer.prospect {
    :fits(_) => ""
    :within_reach(_) => "Within reach"
    :blocked(_) => "Blocked, for now"
  }
}

view OfferRow(
  list: combobox.choices<Offer>,
  at: Int,
  offer: Offer,
  shape: Shape,
  is_announced: Bool,
  is_held: Bool,
  on.hover: Text,
  on.pick,
) {
  <div
    id={list.option_id(at)}
    class="offer"
    class.blocked={not offer.fits()}
    class.held={is_held}
    role="option"
    aria-selected={is_announced}
    aria-posinset={at + 1}
    aria-setsize={list.listed.size}
    on.pointerover={
      event.stop_propagation()
      if not event.touch { on.hover(offer.change.word) }
    }
    on.click={
      list.pick(at)
      on.pick()
    }
  >
    <b>{offer.change.word}</b>
    <Tags word={offer.change.word}/>
    <small>{side_effects(offer, shape)}</small>
  </div>
}

fn side_effects(offer: Offer, shape: Shape) -> Text {
  match offer.prospect {
    :fits(knock_ons) => knock_ons.map(other => "{other.was} → {other.now.word}").join(", ")
    :within_reach(spoiled) => "alter {series(spoiled.map(slot => shape.name_of(slot)))}"
    :blocked(:spoils(entries)) => "spoils {entries.map(entry => entry.word).join(", ")}"
    :blocked(:repeated(word)) => "repeats {word}"
    :blocked(_) => ""
  }
}
