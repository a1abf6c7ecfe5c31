import random
import ./contents { Part }
import ./reach { words_within_reach }
import ./samples { entry_in, grid_of, sample_rows, slot_named }
import ./setter

fn offered(search: Search) -> List<Offer> {
  grid = grid_of(sample_rows)
  slot = slot_named(grid, "1 Across")
  offers_for(grid, slot, search, words_within_reach(grid, slot))
}

fn words_in(offers: [Offer]) -> Text { offers.map(offer => offer.change.word).join(" ") }

test "with no search, the words that fit are offered, and then just those within reach" {
  (grid, offers) = (grid_of(sample_rows), offered(Search {}))
  expect words_in(offers[..8]) == "CAD CAR COD COT COW CUD CUR CUT"
  expect offers[8..].map(offer => offer.change.word)
    == words_within_reach(grid, slot_named(grid, "1 Across")).map(reach => reach.word)
}

test "a search adds the words that are blocked, with the nearest first" {
  offers = offered(Search { tag: :vehicle })
  expect words_in(offers) == "CAR CAB JET ARK BUS GIG RIG SUB TUG VAN"
  expect offers.map(offer => offer.fits()) == [true] + [false].repeat(9)
}

test "the nearest 30 of the other blocked words follow all that are within reach" {
  grid = Part.chapter(5).open().puzzle.start()
  slot = slot_named(grid, "5 Across")
  offers = offers_for(grid, slot, Search { letters: "e" }, words_within_reach(grid, slot))
  expect offers.map(offer => offer.is_within_reach()) == [true].repeat(6) + [false].repeat(30)
  expect offers[6..].map(offer => offer.spoiled().size).is_sorted()
  expect offered(Search { letters: "a" }).count(offer => offer.is_within_reach()) == 129
}

test "letters are found anywhere in a word, whatever their case" {
  expect words_in(offered(Search { letters: " ow ", tag: :animal })) == "COW SOW OWL"
  expect offered(Search { letters: "cat" }).is_empty()
}

test "an offer says what else it would change, or what's in its way" {
  grid = grid_of(sample_rows)
  offers = offered(Search { tag: :vehicle })
  expect offers[0].prospect
    == :fits([Revision { was: "TOE", now: entry_in(grid, "2 Down", "ROE") }])
  expect offers[1].prospect == :within_reach([slot_named(grid, "2 Down")])
  expect offered(Search { letters: "tax" })[0].prospect
    == :blocked(:spoils([entry_in(grid, "1 Down", "CREEP"), entry_in(grid, "2 Down", "TOE")]))
}

test "the card says that a word fits just when trying it would work" {
  var rng = random.new(2)
  grid = setter.set_crossword(setter.patterns[each(0..setter.patterns.size)], edit rng)
  for slot in grid.shape.slots {
    var legal = List<Text>()
    for word in lexicon.words_of_length(slot.length) {
      _ = grid.with_entry(Entry { slot, word }) catch _ { continue }
      legal.push(word)
    }

    expect fitting_words(grid, slot, Search {}) == legal
    expect fitting_words(grid, slot, Search { letters: "a" }) == legal.filter(word => word.has('A'))
    expect fitting_words(grid, slot, Search { tag: :animal })
      == legal.filter(word => lexicon.tags_of(word).has(:animal))
  }
}

fn fitting_words(grid: Grid, slot: Slot, search: Search) -> List<Text> {
  offers_for(grid, slot, search, words_within_reach(grid, slot))
    .filter(offer => offer.fits())
    .map(offer => offer.change.word)
}
