// Holds the puzzles to those that people already have links to, and saved games in. If a test here
// fails, the edit has changed what those links and games mean. So undo it, or else decide that
// they may break, say so in the commit, and copy in the new values.
import codec
import sha256
import test_tabs { css, open_tab }
import ./chapters { chapters }
import ./contents { Part }
import ./fitting { all_moves }
import ./lexicon
import ./playing { letters, listed_changes, storage_key }
import ./puzzle { Puzzle, agrees }
import ./samples { picture_of }
import ./wording

// The crossword, then the book, and then the historian's route.
fn described(puzzle: Puzzle) -> List<Text> {
  shape = puzzle.start().shape
  route = puzzle.route.changes.map(change => "{shape.name_of(change.slot)} {change.word}")
  [picture_of(puzzle.start()).join(" ")]
    + puzzle.book.map(statement => wording.sentence(statement, shape))
    + [route.join(", ")]
}

fn fingerprint(lines: [Text]) -> Text { codec.hex(sha256.sha256(lines.join("\n"))[..8]) }

test "the first appendix, the last, and the one in the README are as they were published" {
  expect described(Part.appendix(1).open().puzzle) == [
    "MAC#MEN A###U## J#S#S#C OSTRICH R#O#C#E ##R###S ELM#NIT",
    "Exactly two words began with M.",
    "At least one household object was kept in the north.",
    "No place lay in the west.",
    "There was exactly one R.",
    "Exactly one vowel had settled in the south.",
    "2 Across MUM, 1 Down STOOL, 6 Across FLY, 3 Down STUDY",
  ]
  expect described(Part.appendix(77).open().puzzle) == [
    "##G#TUG #COB##R S#R#A#E WASHTUB I#E#T#E N##FIG# EAR#C##",
    "There were exactly two Ls.",
    "Exactly three vowels had settled in the west.",
    "Exactly two animals took part.",
    "No vehicle was left in the south.",
    "At least one garment was worn in the north.",
    "1 Down PANSY, 4 Across HAT, 9 Across ELF, 6 Down STOOL",
  ]
  expect described(Part.appendix(9999).open().puzzle) == [
    "RUG#B## E##FROG E#U#E## DESCANT ##H#M#S DUET##A ##R#OAR",
    "No place lay in the south.",
    "At least one colour was seen in the north.",
    "There was exactly one I.",
    "Exactly two plants took part.",
    "Exactly four vowels had settled in the south.",
    "7 Across WEED, 1 Across HOB, 6 Down TICK, 2 Down CREAM",
  ]
}

test "every appendix is as it was published, and none is won in one change" {
  set_time_limit(300s)

  // Each case is a ninth of them, given by its first number.
  (first, published) = each(
    (1, "b47af4e8c6251f15"),
    (1112, "e933a1bd6b3efe85"),
    (2223, "a765f6d149096039"),
    (3334, "0e4dee6fa140efd9"),
    (4445, "a65e627ff39d6c1a"),
    (5556, "ca9e4958165499a5"),
    (6667, "7b7a837e2ea582a1"),
    (7778, "e6ab58df4cbd5d0e"),
    (8889, "b4786ec9ddbc579e"),
  )

  var lines = List<Text>()
  for number in first..first + 1111 {
    puzzle = Part.appendix(number).open().puzzle
    lines += described(puzzle)
    wins = all_moves(puzzle.start()).count(move => agrees(puzzle.book, move.after))
    expect (number, wins) == (number, 0)
  }

  expect fingerprint(lines) == published
}

test "the chapters are as they were published" {
  expect fingerprint(chapters.flat_map(chapter => described(chapter.puzzle))) == "1cd29b14acaa73cb"
}

// A word that no appendix starts with may still be in someone's saved game.
test "the word list and its tags are as they were published" {
  var lines = List<Text>()
  for length in 0..=7 {
    for word in lexicon.words_of_length(length) {
      lines.push("{word} {lexicon.tags_of(word).map(tag => tag.name).sorted().join(" ")}")
    }
  }

  expect lines.size == 4074
  expect fingerprint(lines) == "94264823ad462f06"
}

// The tests above run natively, and this one runs the page's JavaScript.
test "the page invents the same appendices as native code does" with test_tabs {
  part = Part.appendix(each(1, 2, 3, 77, 5000, 9999))
  puzzle = part.open().puzzle
  tab = open_tab("/?part={part.key()}")
  expect letters(tab) == picture_of(puzzle.start()).join("").replace("#", "")
  expect tab.texts(css(".sentence")) == described(puzzle)[1..=puzzle.book.size]
}

const saved_game = `{"attempts":{"appendix-77":{"changes":[{"slot":{"row":0,"column":2,"direction":"down","length":5},"word":"PANSY"}]},"chapter-1":{"changes":[],"best":3}},"last_played":"appendix-77"}`

test "a game that the first edition saved is picked up where it was left" with test_tabs {
  tab = open_tab("/")
  tab.store(:local, storage_key, saved_game)
  tab.reload()
  expect listed_changes(tab) == ["GORSE PANSY 1 Down"]
  tab.click("Contents")
  expect tab.texts(css(".standing"))[0] == "★ 3 footnotes"
}
