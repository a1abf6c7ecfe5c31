import ./contents { Part }
import ./samples { entry_in }

// Plays these changes in the first chapter.
fn trail_of(changes: [(Str, Str)]) -> Trail {
  start = Part.chapter(1).open().puzzle.start()
  Trail.replay(start, changes.map(((name, word)) => entry_in(start, name, word)))
}

fn texts(trail: Trail) -> List<Text> {
  footnotes(trail).map(note => note.text(trail.start().shape))
}

test "a footnote gives the correction, an excuse and every word that was dragged along" {
  expect texts(trail_of([("2 Down", "EYE"), ("3 Across", "WHEEL")])) == [
    "At 2 Down, for EWE read EYE. The ewe is understood to have wandered off.",
    "At 3 Across, for BLUES read WHEEL. What we took for the blues was the plumbing. It follows that HOB has always been HOW, LID has always been HID and SOT has always been LOT.",
  ]
}

test "a second change to a slot refers back to the first" {
  expect texts(trail_of([("1 Across", "HARE"), ("2 Down", "EYE"), ("2 Down", "EVE")]))[2]
    == "At 2 Down, for EYE read EVE. See note 2, which we regret."
}

test "a claim is marked with the change that made it true for good" {
  // The third change makes the animal claim true, after the second has undone the first.
  trail = trail_of([("2 Down", "EYE"), ("2 Down", "EWE"), ("2 Down", "EVE"), ("3 Across", "WHEEL")])
  book: List<Statement> = [:tag_count(:tool, 0), :longest_last, :none_in(:animal, :north)]
  expect passages("Opening.", book, trail) == [
    Passage { text: "Opening.", marks: [1, 2] },
    Passage { text: "No animal stood in the north.", marks: [3] },
    Passage { text: "The longest word came last alphabetically.", marks: [4] },
    Passage { text: "No tool took part." },
  ]
}

test "a finished page has each claim and each mark once, and no excuse twice" {
  chapter =
    (if each(true, false) { Part.chapter(each(1..=8)) } else { Part.appendix(each(1..=20)) }).open()
  (book, route) = (chapter.puzzle.book, chapter.puzzle.route)
  page = passages(chapter.opening, book, route)
  expect page[1..].map(passage => passage.text).sorted()
    == book.map(statement => wording.sentence(statement, route.start().shape)).sorted()
  expect page.flat_map(passage => passage.marks) == List.filled_by(route.changes.size, at => at + 1)
  expect Set.of(footnotes(route).map(note => note.excuse)).size == route.changes.size
}
