// Puts the book's claims, the findings about them and the grid's refusals into English.
import ./grid { Entry, Grid, Refusal }
import ./lexicon { Tag }
import ./shape { Shape }
import ./statement { Finding, Statement, is_longest }
import ./trail { Dependent, Trail }

// A claim, as the historian printed it.
pub fn sentence(statement: Statement, shape: Shape) -> Text {
  match statement {
    :letter_count(letter, 0) => "The letter {Char(letter)} was entirely unknown."
    :letter_count(letter, 1) => "There was exactly one {Char(letter)}."
    :letter_count(letter, count) => "There were exactly {spelled(count)} {plural_of(letter)}."
    :outnumbers(more, fewer) =>
      "The letter {Char(more)} was commoner than the letter {Char(fewer)}."
    :vowels_in(region, count) =>
      "{exactly(count, "vowel", "vowels")} had settled in the {region.name}."
    :initial_count(letter, count) => "{exactly(count, "word", "words")} began with {Char(letter)}."
    :doubled_count(count) => "{exactly(count, "word", "words")} stooped to a double letter."
    :tag_count(tag, count) => "{exactly(count, tag.noun, tag.plural)} took part."
    :none_in(tag, region) => "No {tag.noun} {verb_for(tag)} in the {region.name}."
    :some_in(tag, region) => "At least one {tag.noun} {verb_for(tag)} in the {region.name}."
    :tag_at(tag, slot) => "{shape.name_of(slot)} was, beyond question, {with_article(tag)}."
    :crossing(one, other) if one == other => "Two {one.plural} crossed paths."
    :crossing(one, other) => "{capitalised(with_article(one))} crossed {with_article(other)}."
    :longest_last => "The longest word came last alphabetically."
    :longest_first => "The longest word came first alphabetically."
    :in_order(direction) => "The {direction.label} words ran in alphabetical order."
  }
}

// Without an apostrophe, three of these would read as the words As, Is and Us.
fn plural_of(letter: Ascii) -> Text {
  if letter is 'A' | 'I' | 'U' { "{Char(letter)}’s" } else { "{Char(letter)}s" }
}

table verb_for(tag: Tag) -> Str {
  :animal    => "stood"
  :plant     => "grew"
  :food      => "was served"
  :body      => "was found"
  :clothing  => "was worn"
  :tool      => "was used"
  :household => "was kept"
  :place     => "lay"
  :person    => "lived"
  :colour    => "was seen"
  :music     => "was heard"
  :vehicle   => "was left"
  else       => "was recorded"
}

// What the grid has to say for itself, as a note under the claim.
pub fn note_under(statement: Statement, finding: Finding, grid: Grid) -> Text {
  words = finding.entries.map(entry => entry.word)
  scope = statement.region()?.name else "grid"
  match statement {
    :letter_count(_, _) | :vowels_in(_, _) => "The {scope} has {spelled(finding.squares.size)}."
    :outnumbers(more, fewer) => {
      many = finding.squares.count(square => grid.letter_at(square) == more)
      "{Char(more)} has {spelled(many)} and {Char(fewer)} has {spelled(finding.squares.size - many)}."
    }
    :initial_count(_, _)
        | :doubled_count(_)
        | :tag_count(_, _)
        | :none_in(_, _)
        | :some_in(_, _) => {
      if words.is_empty() { return "The {scope} has none." }
      "The {scope} has {spelled(words.size)}: {series(words)}."
    }
    :tag_at(_, _) => "It is {series(words)}."
    :crossing(_, _) => crossing_note(finding.is_true, words)
    :longest_last => tie_note(grid) else longest_note(words, "after")
    :longest_first => tie_note(grid) else longest_note(words, "before")
    :in_order(_) => "They run {words.join(", ")}."
  }
}

fn crossing_note(is_true: Bool, words: [Text]) -> Text {
  if is_true { return "{words.join(" crosses ")}." }
  match words {
    [] => "The grid has neither."
    [word] => "The grid has only {word}."
    else => "The grid has {series(words)}, but no such crossing."
  }
}

fn tie_note(grid: Grid) -> Text? {
  longest = grid.entries.filter(entry => is_longest(grid, entry)).map(entry => entry.word)
  if longest.size > 1 { "{series(longest)} tie for longest." } else { none }
}

// The first of `words` is the longest, and the rest are on the wrong side of it.
fn longest_note(words: [Text], side: Str) -> Text {
  match words {
    [] => "The grid has no words."
    [longest] => "Nothing comes {side} {longest}."
    [longest, rival] => "{rival} comes {side} {longest}."
    [longest, ..] => "{series(words[1..])} come {side} {longest}."
  }
}

// Why `change` can't be made.
pub fn objection(refusal: Refusal, change: Entry, shape: Shape) -> Text {
  match refusal {
    :no_such_slot => "This crossword has no such place for a word."
    :not_plain => "Only the letters A to Z can go in a square."
    :wrong_length => "{shape.name_of(change.slot)} needs {spelled(change.slot.length)} letters."
    :unchanged => "{change.word} is there already."
    :repeated(word) => "{word} would be in the grid twice."
    :unlisted => "{change.word} isn’t in the word list."
    :spoils(entries) => {
      "{change.word} would spoil {series(entries.map(entry => "{entry.word} at {shape.name_of(entry.slot)}"))}."
    }
  }
}

// Why the change at `retracted` can't be taken back. A spoiled crossing is named by its place
// alone, since the word that would have been there may never have been in the grid.
pub fn objection_to_retracting(trail: Trail, retracted: Int, dependent: Dependent) -> Text {
  shape = trail.start().shape
  later = trail.changes[dependent.at]
  outcome = match dependent.refusal {
    :spoils(entries) => "spoil {series(entries.map(entry => shape.name_of(entry.slot)))}"
    :repeated(word) => "put {word} in the grid twice"
    :unchanged => "change nothing"
    :no_such_slot | :not_plain | :wrong_length | :unlisted =>
      panic("a word that was written once is listed, and fits its slot")
  }

  culprit = "change {dependent.at + 1}, {later.word} at {shape.name_of(later.slot)}"
  "{trail.changes[retracted].word} has to stay. Without it, {culprit}, would {outcome}."
}

const small_numbers: List<Str> = [
  "none", "one", "two", "three", "four", "five", "six", "seven", "eight", "nine", "ten", "eleven",
  "twelve",
]

pub fn spelled(count: Int) -> Text {
  if small_numbers.get(count) is some(name) { name } else { "{count}" }
}

fn exactly(count: Int, noun: Str, plural: Str) -> Text {
  match count {
    0 => "No {noun}"
    1 => "Exactly one {noun}"
    else => "Exactly {spelled(count)} {plural}"
  }
}

fn with_article(tag: Tag) -> Text {
  if tag is :animal | :action { "an {tag.noun}" } else { "a {tag.noun}" }
}

pub fn capitalised(text: Str) -> Text {
  first = text.first_chars(1)
  first.upper_ascii() + text[first.size..]
}

// Joins items as in "A, B and C".
pub fn series(items: [Text]) -> Text {
  if items.size < 2 { return items.join("") }
  "{items[..items.size - 1].join(", ")} and {items[items.size - 1]}"
}
