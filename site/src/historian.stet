// Makes new puzzles. The historian takes a crossword, misremembers a few of its words by legal
// changes, and then writes down what's true of the one in her head.
import random { Rng }
import ./fitting
import ./grid { Grid }
import ./lexicon
import ./puzzle { Puzzle, agrees }
import ./setter
import ./shape { Direction }
import ./statement { Region, Statement }
import ./trail { Trail }

const book_size = 5
const false_at_start = 4
const notable_letters = "AEIOULNRST"

// The same number always gives the same puzzle.
pub fn invent(number: Int) -> Puzzle {
  var rng = random.new(number)
  pattern = setter.patterns[rng.below(setter.patterns.size)]
  changes = if pattern.size < 7 { 3 } else { 4 }
  loop {
    route = misremember(setter.set_crossword(pattern, edit rng), changes, edit rng)
    if route.changes.size < changes { continue }
    if write_book(route, edit rng) is some(puzzle) { return puzzle }
  }
}

// Changes up to `count` different slots, one after another.
fn misremember(start: Grid, count: Int, edit rng: Rng) -> Trail {
  var route = Trail(start)
  for slot in rng.sample(start.shape.slots, count) {
    moves = rng.sample(fitting.moves_in(route.latest(), slot), 4)
    move = moves.max_by(move => lexicon.has_subject(move.change.word)) else continue
    route.add(move.change) catch _ { panic("a move is always legal") }
  }

  route
}

// Drafts books until one can't be satisfied too easily.
fn write_book(route: Trail, edit rng: Rng) -> Puzzle? {
  var truths = truths_about(route.latest())
  shortcuts =
    route.grids[..route.changes.size] + fitting.all_moves(route.start()).map(move => move.after)
  for _ in 0..20 {
    rng.shuffle(edit truths)
    book = draft(truths, route.start(), edit rng)
    if book.size == book_size and not shortcuts.any(grid => agrees(book, grid)) {
      return Puzzle.of(book, route)
    }
  }

  none
}

// Most of the claims start false. The rest start true, and are there to be broken by accident.
fn draft(truths: [Statement], start: Grid, edit rng: Rng) -> List<Statement> {
  var book = List<Statement>()
  for statement in truths {
    should_start_true = book.size >= false_at_start
    if book.size < book_size
        and not book.any(other => overlaps(statement, other))
        and statement.check(start).is_true == should_start_true {
      book.push(statement)
    }
  }

  rng.shuffle(edit book)
  book
}

// A book is dull if it says the same sort of thing twice, or harps on one subject.
fn overlaps(one: Statement, other: Statement) -> Bool {
  topic(one) == topic(other) or tags_in(one).any(tag => tags_in(other).has(tag))
}

type Topic = letters | vowels | spelling | census | absence | presence | meeting | alphabet

table topic(statement: Statement) -> Topic {
  :letter_count(_, _) or :outnumbers(_, _)        => :letters
  :vowels_in(_, _)                                => :vowels
  :initial_count(_, _) or :doubled_count(_)       => :spelling
  :tag_count(_, _)                                => :census
  :none_in(_, _)                                  => :absence
  :some_in(_, _) or :tag_at(_, _)                 => :presence
  :crossing(_, _)                                 => :meeting
  :longest_last or :longest_first or :in_order(_) => :alphabet
}

fn tags_in(statement: Statement) -> List<lexicon.Tag> {
  match statement {
    :tag_count(tag, _) | :none_in(tag, _) | :some_in(tag, _) | :tag_at(tag, _) => [tag]
    :crossing(one, other) => [one, other]
    else => []
  }
}

fn truths_about(grid: Grid) -> List<Statement> {
  var guesses: List<Statement> = [:longest_last, :longest_first]
  guesses += Direction.all.map(direction => Statement.in_order(direction))
  guesses += guesses_about_letters()
  for tag in lexicon.subjects { guesses += guesses_about_tag(grid, tag) }
  guesses.filter(statement => statement.check(grid).is_true)
}

fn guesses_about_letters() -> List<Statement> {
  var guesses = List<Statement>()
  for count in 0..=8 {
    guesses.push(:doubled_count(count))
    for region in Region.all { guesses.push(:vowels_in(region, count)) }
    for letter in notable_letters.bytes { guesses.push(:letter_count(Ascii(letter), count)) }
  }

  for letter in 'A'..='Z' {
    for count in 2..=4 { guesses.push(:initial_count(Ascii(letter), count)) }
  }

  guesses + [:outnumbers('A', 'E'), :outnumbers('O', 'A'), :outnumbers('T', 'R')]
}

fn guesses_about_tag(grid: Grid, tag: lexicon.Tag) -> List<Statement> {
  var guesses = List<Statement>()
  for count in 2..=4 { guesses.push(:tag_count(tag, count)) }
  for region in Region.all { guesses += [:none_in(tag, region), :some_in(tag, region)] }
  for slot in grid.shape.slots { guesses.push(:tag_at(tag, slot)) }
  for other in lexicon.subjects {
    if Int(other) >= Int(tag) { guesses.push(:crossing(tag, other)) }
  }

  guesses
}
