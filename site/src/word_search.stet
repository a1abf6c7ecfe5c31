// The words that the card lists, and the keys' place among them.
import widgets/combobox
import ./aim { Aim }
import ./grid { Grid }
import ./offers { Search, offers_among, offers_for }
import ./reach { words_within_reach }
import ./shape { Slot }

// `slot` is none while the card is put away.
pub helper word_search(grid: Grid, slot: Slot?, aim: Aim?, search: Search) {
  // These two are slow to find, so they're kept while the search changes.
  live steps = if aim is some(goal) and goal.entry.slot != slot { some(goal.steps()) } else { none }
  live in_reach = if slot is some(open) { words_within_reach(grid, open) } else { [] }

  pub live are_steps = @steps is not none

  pub live offers = if @steps is some(steps) {
    offers_among(grid, steps, search)
  } else if slot is some(open) {
    offers_for(grid, open, search, @in_reach)
  } else {
    []
  }

  pub live list = combobox.choices(@offers, mode: :always_open)
}
