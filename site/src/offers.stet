// What the word list has to offer for one slot, given what the player is looking for.
import ./fitting { Crossings }
import ./grid { Entry, Grid, Refusal }
import ./lexicon { Tag }
import ./shape { Slot }
import ./trail { Revision, knock_ons }

pub type Prospect = fits(knock_ons: List<Revision>) | blocked(Refusal)

pub data Offer { change: Entry, prospect: Prospect }

pub data Search { letters: Text = "", tag: Tag? = none }

const max_blocked = 30

pub fn Offer.fits(self) -> Bool { @prospect is :fits(_) }

// The letters as the grid would have them.
pub fn Search.word(self) -> Text { @letters.trim().upper_ascii() }

// Every matching word that fits comes first. A search also turns up the nearest of those that
// don't, since they show which crossing to alter first.
pub fn offers_for(grid: Grid, slot: Slot, search: Search) -> List<Offer> {
  crossings = Crossings.of(grid, slot)
  (letters, current) = (search.word(), grid.word_at(slot))
  var words = lexicon.words_of_length(slot.length).filter(word => {
    word != current and word.contains(letters) and has_wanted_tag(word, search)
  })

  words.sort_by(word => crossings.spoiled_by(word))
  clear = words.count(word => crossings.spoiled_by(word) == 0)
  offers = words.first_items(clear + max_blocked).map(word => offer_of(grid, Entry { slot, word }))
  fitting = offers.filter(offer => offer.fits())
  if letters.is_empty() and search.tag is none { return fitting }
  fitting + offers.filter(offer => not offer.fits()).first_items(max_blocked)
}

fn has_wanted_tag(word: Str, search: Search) -> Bool {
  if search.tag is some(tag) { lexicon.has_tag(word, tag) } else { true }
}

fn offer_of(grid: Grid, change: Entry) -> Offer {
  after = grid.with_entry(change) catch refusal {
    return Offer { change, prospect: :blocked(refusal) }
  }

  Offer { change, prospect: :fits(knock_ons(grid, change, after)) }
}
