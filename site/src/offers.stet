// What the word list has to offer for one slot, given what the player is looking for.
import ./fitting { Crossings }
import ./grid { Entry, Grid, Refusal }
import ./lexicon { Tag }
import ./reach { Reach }
import ./shape { Slot }
import ./trail { Revision, knock_ons }

pub type Prospect =
  | fits(knock_ons: List<Revision>)
  | within_reach(spoiled: List<Slot>)
  | blocked(Refusal)

pub data Offer { change: Entry, prospect: Prospect }

pub data Search { letters: Text = "", tag: Tag? = none }

const max_blocked = 30

pub fn Offer.fits(self) -> Bool { @prospect is :fits(_) }

pub fn Offer.is_within_reach(self) -> Bool { @prospect is :within_reach(_) }

// The crossings that the word would leave unlisted.
pub fn Offer.spoiled(self) -> List<Slot> {
  match @prospect {
    :within_reach(spoiled) => spoiled
    :blocked(:spoils(entries)) => entries.map(entry => entry.slot)
    else => []
  }
}

// The letters as the grid would have them.
pub fn Search.word(self) -> Text { @letters.trim().upper_ascii() }

// Every matching word that fits comes first, and then each that's `in_reach`. A search also turns
// up the nearest of the rest, since they show which crossings are in the way.
pub fn offers_for(grid: Grid, slot: Slot, search: Search, in_reach: [Reach]) -> List<Offer> {
  within_reach = in_reach.filter(reach => search.matches(reach.word)).map(reach => {
    Offer { change: Entry { slot, word: reach.word }, prospect: :within_reach(reach.spoiled) }
  })

  crossings = Crossings.of(grid, slot)
  (current, words_in_reach) =
    (grid.word_at(slot), Set.of(within_reach.map(offer => offer.change.word)))
  var words = lexicon.words_of_length(slot.length).filter(word => {
    word != current and not words_in_reach.has(word) and search.matches(word)
  })

  words.sort_by(word => crossings.count_spoiled_by(word))
  clear = words.count(word => crossings.count_spoiled_by(word) == 0)
  offers = words.first_items(clear + max_blocked).map(word => offer_of(grid, Entry { slot, word }))
  fitting = offers.filter(offer => offer.fits())
  if search.word().is_empty() and search.tag is none { return fitting + within_reach }
  fitting + within_reach + offers.filter(offer => not offer.fits()).first_items(max_blocked)
}

// While making room, only the `steps` toward the aim are offered.
pub fn offers_among(grid: Grid, steps: [Entry], search: Search) -> List<Offer> {
  steps.filter(step => search.matches(step.word)).map(step => offer_of(grid, step))
}

fn Search.matches(self, word: Str) -> Bool {
  word.contains(@word()) and if @tag is some(tag) { lexicon.has_tag(word, tag) } else { true }
}

fn offer_of(grid: Grid, change: Entry) -> Offer {
  after = grid.with_entry(change) catch refusal {
    return Offer { change, prospect: :blocked(refusal) }
  }

  Offer { change, prospect: :fits(knock_ons(grid, change, after)) }
}
