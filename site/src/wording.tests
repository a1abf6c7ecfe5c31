import random
import ./samples { entry_in, grid_of, sample_rows, slot_named }
import ./setter

// A claim about the sample crossword, and then the note under it.
fn printed(statement: Statement) -> Text {
  grid = grid_of(sample_rows)
  "{sentence(statement, grid.shape)} {note_under(statement, statement.check(grid), grid)}"
}

test "claims about letters are put into English, with their notes" {
  expect printed(:letter_count('E', 4)) == "There were exactly four Es. The grid has six."
  expect printed(:letter_count('A', 2)) == "There were exactly two A’s. The grid has three."
  expect printed(:letter_count('S', 1)) == "There was exactly one S. The grid has none."
  expect printed(:letter_count('T', 0)) == "The letter T was entirely unknown. The grid has one."
  expect printed(:outnumbers('A', 'E'))
    == "The letter A was commoner than the letter E. A has three and E has six."
  expect printed(:vowels_in(:south, 1))
    == "Exactly one vowel had settled in the south. The south has four."
  expect printed(:initial_count('P', 3))
    == "Exactly three words began with P. The grid has two: PALE and PEAR."
  expect printed(:doubled_count(0))
    == "No word stooped to a double letter. The grid has two: CREEP and EEL."
}

test "claims about tags are put into English, with their notes" {
  slot = slot_named(grid_of(sample_rows), "2 Down")
  expect printed(:tag_count(:person, 2)) == "Exactly two people took part. The grid has none."
  expect printed(:none_in(:animal, :north))
    == "No animal stood in the north. The north has one: CAT."
  expect printed(:some_in(:plant, :west))
    == "At least one plant grew in the west. The west has one: PEAR."
  expect printed(:tag_at(:animal, slot)) == "2 Down was, beyond question, an animal. It is TOE."
}

test "claims about crossings are put into English, with their notes" {
  expect printed(:crossing(:animal, :body)) == "An animal crossed a body part. CAT crosses TOE."
  expect printed(:crossing(:tool, :colour)) == "A tool crossed a colour. The grid has neither."
  expect printed(:crossing(:tool, :plant)) == "A tool crossed a plant. The grid has only PEAR."
  expect printed(:crossing(:animal, :animal))
    == "Two animals crossed paths. The grid has CAT and EEL, but no such crossing."
}

test "claims about the alphabet are put into English, with their notes" {
  expect printed(:longest_first)
    == "The longest word came first alphabetically. CAT comes before CREEP."
  expect printed(:longest_last)
    == "The longest word came last alphabetically. TOE, PALE, EEL and PEAR come after CREEP."
  expect longest_note(["ZEBRA"], "after") == "Nothing comes after ZEBRA."
  expect printed(:in_order(:down))
    == "The Down words ran in alphabetical order. They run CREEP, TOE, PALE."
}

test "where two words tie for longest, the note says so" {
  grid = grid_of(["CAT", "##A", "##P"])
  expect note_under(:longest_last, Statement.longest_last.check(grid), grid)
    == "CAT and TAP tie for longest."
}

test "a note about the longest word names all that are longest, and no word twice" (seed: u16) {
  // These have one longest slot, two and four.
  pattern = each(
    setter.patterns[0],
    [".....", ".###.", ".###.", "#####", "....."],
    ["....", ".##.", ".##.", "...."],
  )

  var rng = random.new(seed)
  grid = setter.set_crossword(pattern, edit rng)
  statement = each(Statement.longest_first, Statement.longest_last)
  note = note_under(statement, statement.check(grid), grid).replace(",", "").replace(".", "")
  for entry in grid.entries {
    mentions = note.words().list().count(word => word == entry.word)
    expect if entry.word.size == pattern.size { mentions == 1 } else { mentions <= 1 }
  }
}

fn objection_to(word: Str) -> Text {
  grid = grid_of(sample_rows)
  change = entry_in(grid, "1 Across", word)
  _ = grid.with_entry(change) catch refusal { return objection(refusal, change, grid.shape) }
  "none"
}

test "a refusal says what's in the way" {
  expect objection_to("BAG") == "BAG would spoil CREEP at 1 Down and TOE at 2 Down."
  expect objection_to("CXT") == "CXT isn’t in the word list."
  expect objection_to("COAT") == "1 Across needs three letters."
  expect objection_to("CAT") == "CAT is there already."
}

test "a refusal names a word that would be there twice" {
  grid = grid_of(sample_rows)
  expect objection(:repeated("EEL"), entry_in(grid, "2 Down", "EEL"), grid.shape)
    == "EEL would be in the grid twice."
}
