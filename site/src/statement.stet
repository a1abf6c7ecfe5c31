// What the book can say about a crossword, and how each thing that it says is checked. The page
// calls these claims, but that word is Stet's own.
import ./grid { Entry, Grid, is_alike, same_words }
import ./lexicon { Tag, has_tag }
import ./shape { Direction, Slot, Square }

// A region is the two rows or columns along one side of the grid.
pub type Region = north | south | east | west
pub const region_depth = 2

pub type Statement =
  | letter_count(letter: Ascii, count: Int)
  | outnumbers(more: Ascii, fewer: Ascii)
  | vowels_in(region: Region, count: Int)
  | initial_count(letter: Ascii, count: Int)
  | doubled_count(count: Int)
  | tag_count(tag: Tag, count: Int)
  | none_in(tag: Tag, region: Region)
  | some_in(tag: Tag, region: Region)
  | tag_at(tag: Tag, slot: Slot)
  | crossing(one: Tag, other: Tag)
  | longest_last
  | longest_first
  | in_order(direction: Direction)

// A verdict, with the words and the single squares that it rests on.
pub data Finding { is_true: Bool, entries: List<Entry> = [], squares: List<Square> = [] }

pub fn Region.contains(self, grid: Grid, square: Square) -> Bool {
  match self {
    :north => square.row < region_depth
    :south => square.row >= grid.shape.size - region_depth
    :west => square.column < region_depth
    :east => square.column >= grid.shape.size - region_depth
  }
}

// The region that the statement is about, if it's about one.
pub fn Statement.region(self) -> Region? {
  match self {
    :vowels_in(region, _) | :none_in(_, region) | :some_in(_, region) => region
    else => none
  }
}

// What each statement means, in terms of the grid alone. `check` is proved to agree with it.
pub spec fn Statement.holds(self, grid: Grid) -> Bool {
  squares = grid.shape.open_squares
  entries = grid.entries
  match self {
    :letter_count(letter, count) => squares.count(at => grid.letter_at(at) == letter) == count
    :outnumbers(more, fewer) => squares.count(at => grid.letter_at(at) == more)
      > squares.count(at => grid.letter_at(at) == fewer)
    :vowels_in(region, count) =>
      count == squares.count(at => region.contains(grid, at) and is_vowel(grid.letter_at(at)))
    :initial_count(letter, count) => entries.count(entry => entry.word.get(0) == letter) == count
    :doubled_count(count) => entries.count(entry => has_double(entry.word)) == count
    :tag_count(tag, count) => entries.count(entry => has_tag(entry.word, tag)) == count
    :none_in(tag, region) => every entry in entries {
      not (has_tag(entry.word, tag) and touches(grid, entry.slot, region))
    }
    :some_in(tag, region) => any entry in entries {
      has_tag(entry.word, tag) and touches(grid, entry.slot, region)
    }
    :tag_at(tag, slot) => any entry in entries { entry.slot == slot and has_tag(entry.word, tag) }
    :crossing(one, other) => any a in entries {
      any b in entries {
        has_tag(a.word, one) and has_tag(b.word, other) and a.slot.crosses(b.slot)
      }
    }
    :longest_last => every a in entries {
      if is_longest(grid, a) {
        every b in entries { b.word <= a.word }
      }
    }
    :longest_first => every a in entries {
      if is_longest(grid, a) {
        every b in entries { a.word <= b.word }
      }
    }
    :in_order(direction) => {
      entries
        .filter(entry => entry.slot.direction == direction)
        .map(entry => entry.word)
        .is_sorted()
    }
  }
}

// A verdict depends on the grid as it stands, and not on how it got that way.
pub proof fn same_verdict(statement: Statement, one: Grid, other: Grid) {
  require is_alike(one, other)
  claim statement.holds(one) == statement.holds(other)

  same_words(one, other)
}

// The squares that bear on a statement, whichever way its verdict goes.
spec fn Statement.concerns_square(self, grid: Grid, square: Square) -> Bool {
  found = grid.letter_at(square)
  match self {
    :letter_count(letter, _) => found == letter
    :outnumbers(more, fewer) => found == more or found == fewer
    :vowels_in(region, _) => region.contains(grid, square) and is_vowel(found)
    else => false
  }
}

// The words that bear on it.
spec fn Statement.concerns_entry(self, grid: Grid, entry: Entry) -> Bool {
  match self {
    :letter_count(_, _) | :outnumbers(_, _) | :vowels_in(_, _) => false
    :initial_count(letter, _) => entry.word.get(0) == letter
    :doubled_count(_) => has_double(entry.word)
    :tag_count(tag, _) => has_tag(entry.word, tag)
    :none_in(tag, region) | :some_in(tag, region) =>
      has_tag(entry.word, tag) and touches(grid, entry.slot, region)
    :tag_at(_, slot) => entry.slot == slot
    :crossing(one, other) => has_tag(entry.word, one) or has_tag(entry.word, other)
    :longest_last => any longest in grid.entries {
      is_longest(grid, longest) and longest.word <= entry.word
    }
    :longest_first => any longest in grid.entries {
      is_longest(grid, longest) and entry.word <= longest.word
    }
    :in_order(direction) => entry.slot.direction == direction
  }
}

// The evidence is all that bears on a statement, and nothing else. But where two subjects do cross,
// it's one pair of words that shows it.
spec fn Statement.is_shown_by(self, grid: Grid, entries: [Entry]) -> Bool {
  if self is :crossing(one, other) and @holds(grid) {
    return entries is [a, b]
      and grid.entries.has(a)
      and grid.entries.has(b)
      and has_tag(a.word, one)
      and has_tag(b.word, other)
      and a.slot.crosses(b.slot)
  }

  every entry: Entry {
    entries.has(entry) == (grid.entries.has(entry) and @concerns_entry(grid, entry))
  }
}

// Each verdict is worked out from the evidence that's shown for it.
pub fn Statement.check(self, grid: Grid) -> Finding {
  claim result.is_true == @holds(grid)
  claim every square in result.squares { grid.shape.open_squares.has(square) }
  claim @is_shown_by(grid, result.entries)
  claim every square in grid.shape.open_squares {
    result.squares.has(square) == @concerns_square(grid, square)
  }

  // The note under a claim counts its evidence, and that count is the one that decides the verdict.
  claim match self {
    :letter_count(_, count) | :vowels_in(_, count) =>
      result.is_true == (result.squares.size == count)
    :initial_count(_, count) | :doubled_count(count) | :tag_count(_, count) =>
      result.is_true == (result.entries.size == count)
    :none_in(_, _) => result.is_true == result.entries.is_empty()
    :some_in(_, _) => result.is_true != result.entries.is_empty()
    else => true
  }

  match self {
    :letter_count(letter, count) => {
      squares = squares_with(grid, letter)
      Finding { is_true: squares.size == count, squares }
    }
    :outnumbers(more, fewer) => {
      (many, few) = (squares_with(grid, more), squares_with(grid, fewer))
      Finding { is_true: many.size > few.size, squares: many + few }
    }
    :vowels_in(region, count) => {
      open = grid.shape.open_squares
      squares = open.filter(at => region.contains(grid, at) and is_vowel(grid.letter_at(at)))
      Finding { is_true: squares.size == count, squares }
    }
    :initial_count(letter, count) =>
      exactly(count, grid.entries.filter(entry => entry.word.get(0) == letter))
    :doubled_count(count) => exactly(count, grid.entries.filter(entry => has_double(entry.word)))
    :tag_count(tag, count) => exactly(count, grid.entries.filter(entry => has_tag(entry.word, tag)))
    :none_in(tag, region) => exactly(0, tagged_in(grid, tag, region))
    :some_in(tag, region) => at_least_one(tagged_in(grid, tag, region))
    :tag_at(tag, slot) => {
      entries = grid.entries.filter(entry => entry.slot == slot)
      Finding { is_true: entries.any(entry => has_tag(entry.word, tag)), entries }
    }
    :crossing(one, other) => check_crossing(grid, one, other)
    :longest_last => check_longest(grid, comes_last: true)
    :longest_first => check_longest(grid, comes_last: false)
    :in_order(direction) => {
      entries = grid.entries.filter(entry => entry.slot.direction == direction)
      Finding { is_true: entries.map(entry => entry.word).is_sorted(), entries }
    }
  }
}

fn exactly(count: Int, take entries: List<Entry>) -> Finding {
  Finding { is_true: entries.size == count, entries }
}

fn at_least_one(take entries: List<Entry>) -> Finding {
  Finding { is_true: not entries.is_empty(), entries }
}

// The evidence is the words that cross, or failing that, all that have either tag.
fn check_crossing(grid: Grid, one: Tag, other: Tag) -> Finding {
  claim result.is_true == Statement.crossing(one, other).holds(grid)
  claim Statement.crossing(one, other).is_shown_by(grid, result.entries)
  claim result.squares.is_empty()

  for a in grid.entries {
    for b in grid.entries {
      if has_tag(a.word, one) and has_tag(b.word, other) and a.slot.crosses(b.slot) {
        return Finding { is_true: true, entries: [a, b] }
      }
    }
  }

  entries = grid.entries.filter(entry => has_tag(entry.word, one) or has_tag(entry.word, other))
  Finding { is_true: false, entries }
}

// The evidence is the longest word, and then each one that's on the wrong side of it.
fn check_longest(grid: Grid, comes_last: Bool = true) -> Finding {
  spec statement = if comes_last { Statement.longest_last } else { Statement.longest_first }
  claim result.is_true == statement.holds(grid)
  claim statement.is_shown_by(grid, result.entries)
  claim result.squares.is_empty()

  longest = grid.entries.filter(entry => is_longest(grid, entry))
  rivals = grid.entries.filter(rival => {
    longest.any(entry => if comes_last { rival.word > entry.word } else { rival.word < entry.word })
  })

  Finding { is_true: rivals.is_empty(), entries: longest + rivals }
}

fn squares_with(grid: Grid, letter: Ascii) -> List<Square> {
  grid.shape.open_squares.filter(at => grid.letter_at(at) == letter)
}

fn tagged_in(grid: Grid, tag: Tag, region: Region) -> List<Entry> {
  grid.entries.filter(entry => has_tag(entry.word, tag) and touches(grid, entry.slot, region))
}

// A word stands in a region if any of its letters does.
fn touches(grid: Grid, slot: Slot, region: Region) -> Bool {
  claim result == any steps in 0..slot.length { region.contains(grid, slot.square(steps)) }

  region.contains(grid, slot.square(0)) or region.contains(grid, slot.square(slot.length - 1))
}

pub fn is_longest(grid: Grid, entry: Entry) -> Bool {
  grid.entries.all(other => other.word.size <= entry.word.size)
}

fn is_vowel(letter: Ascii) -> Bool { letter is 'A' | 'E' | 'I' | 'O' | 'U' }

fn has_double(word: Str) -> Bool {
  any at in 1..word.size { word[at - 1] == word[at] }
}
