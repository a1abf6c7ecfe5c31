import ./contents { Part }
import ./samples { random_game, trail_of }

fn texts(trail: Trail) -> List<Text> {
  footnotes(trail).map(note => note.text(trail.start().shape))
}

test "a footnote gives the correction, an excuse and every word that was dragged along" {
  expect texts(trail_of(:chapter(1), [("2 Down", "EYE"), ("3 Across", "WHEEL")])) == [
    "At 2 Down, for EWE read EYE. The ewe is understood to have wandered off.",
    "At 3 Across, for BLUES read WHEEL. What we took for the blues was the plumbing. It follows that HOB has always been HOW, LID has always been HID and SOT has always been LOT.",
  ]
}

test "a second change to a slot refers back to the first" {
  expect texts(trail_of(:chapter(1), [
    ("1 Across", "HARE"), ("2 Down", "EYE"), ("2 Down", "EVE"),
  ]))[2] == "At 2 Down, for EYE read EVE. See note 2, which we regret."
}

test "a claim is marked with the change that made it true for good" {
  // The third change makes the animal claim true, after the second has undone the first.
  trail = trail_of(:chapter(1), [
    ("2 Down", "EYE"), ("2 Down", "EWE"), ("2 Down", "EVE"), ("3 Across", "WHEEL"),
  ])
  book: List<Statement> = [:tag_count(:tool, 0), :longest_last, :none_in(:animal, :north)]
  expect passages("Opening.", book, trail) == [
    Passage { text: "Opening.", marks: [1, 2] },
    Passage { text: "No animal stood in the north.", marks: [3] },
    Passage { text: "The longest word came last alphabetically.", marks: [4] },
    Passage { text: "No tool took part." },
  ]
}

test "a finished page has each claim and each mark once, and no excuse twice" {
  chapter =
    (if each(true, false) { Part.chapter(each(1..=8)) } else { Part.appendix(each(1..=20)) }).open()
  (book, route) = (chapter.puzzle.book, chapter.puzzle.route)
  page = passages(chapter.opening, book, route)
  expect page[1..].map(passage => passage.text).sorted()
    == book.map(statement => wording.sentence(statement, route.start().shape)).sorted()
  expect page.flat_map(passage => passage.marks) == List.filled_by(route.changes.size, at => at + 1)
  expect Set.of(footnotes(route).map(note => note.excuse.form)).size == route.changes.size
}

// The words in capitals, which the English around them never uses.
fn readings_in(text: Str) -> List<Text> {
  words = text.replace(",", "").replace(".", "").words().list()
  words
    .filter(word => word.size > 1 and word.bytes.all(byte => byte is 'A'..='Z'))
    .map(word => Text(word))
}

test "a reader can get from the old words to the new by the printed footnotes alone" (seed: u16) {
  trail = random_game(seed)
  var words = trail.start().entries.map(entry => entry.word)
  expect texts(trail).size == trail.changes.size
  for at, text in texts(trail) {
    corrections = Map.of(readings_in(text).chunks(2).list(), pair => (pair[0], pair[1]))
    expect corrections.all((was, now) => words.has(was) and was != now)
    words = words.map(word => corrections.get(word) else word)
    expect words == trail.grids[at + 1].entries.map(entry => entry.word)
  }
}

test "only one of the three animals that leave the last chapter has wandered off" {
  notes = texts(Part.chapter(8).open().puzzle.route)
  expect notes.count(text => text.contains("wandered off")) == 1
}

// A note's second sentence, with a blank for either word that the note is about.
fn excuse_in(note: Footnote, shape: Shape) -> Text {
  subjects = [note.was.lower_ascii(), note.change.word.lower_ascii()]
  sentence = Text(note.text(shape).split('.').list()[1])
  sentence.words().list().map(word => if subjects.has(word) { "_" } else { word }).join(" ")
}

test "no two printed excuses are the same but for the word that they're about" (seed: u16) {
  trail = random_game(seed)
  printed = footnotes(trail).map(note => excuse_in(note, trail.start().shape))
  expect printed.filter(excuse => printed.count(other => other == excuse) > 1).is_empty()
}
