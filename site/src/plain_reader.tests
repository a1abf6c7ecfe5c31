// A slow, plain reader of crosswords, written from the rules of play. It works on a picture, and
// takes nothing from the real code but a word's tags, so it checks the definitions that `holds` and
// `check` share: a region, a vowel, a double letter, a crossing and the longest word.
import random
import ./grid { Grid }
import ./lexicon { Tag, tags_of }
import ./samples { grid_of, picture_of }
import ./setter
import ./shape { Direction }
import ./statement { Region, Statement }

type Place = (Int, Int)
data Word { text: Text, direction: Direction, places: List<Place> }

// A verdict, with the words and the places that bear on it.
data Reading { is_true: Bool, words: List<Word> = [], places: List<Place> = [] }

fn mark_at(rows: [Text], place: Place) -> u8 { rows.get(place.0)?.get(place.1) else '#' }

fn places_where(rows: [Text], is_wanted: fn(Place) -> Bool) -> List<Place> {
  List.filled_by(rows.size * rows.size, at => (at / rows.size, at % rows.size)).filter(is_wanted)
}

fn words_in(rows: [Text]) -> List<Word> {
  var words = List<Word>()
  for (row, column) in places_where(rows, _ => true) {
    for (direction, down, along) in [(Direction.across, 0, 1), (Direction.down, 1, 0)] {
      if mark_at(rows, (row - down, column - along)) != '#' { continue }
      var places = List<Place>(), next = (row, column)
      while mark_at(rows, next) != '#' {
        places.push(next)
        next = (next.0 + down, next.1 + along)
      }

      text = places.map(place => mark_at(rows, place)).utf8_lossy()
      if text.size > 1 { words.push(Word { text, direction, places }) }
    }
  }

  words
}

fn lies_in(region: Region, place: Place, size: Int) -> Bool {
  match region {
    :north => [0, 1].has(place.0)
    :south => [size - 2, size - 1].has(place.0)
    :west => [0, 1].has(place.1)
    :east => [size - 2, size - 1].has(place.1)
  }
}

fn Word.is_a(self, tag: Tag) -> Bool { tags_of(@text).has(tag) }

fn Word.meets(self, other: Word) -> Bool {
  self != other and @places.any(place => other.places.has(place))
}

fn read_plainly(statement: Statement, rows: [Text], all: [Word]) -> Reading {
  match statement {
    :letter_count(letter, count) => {
      places = places_where(rows, place => mark_at(rows, place) == letter)
      Reading { is_true: places.size == count, places }
    }
    :outnumbers(more, fewer) => {
      many = places_where(rows, place => mark_at(rows, place) == more)
      few = places_where(rows, place => mark_at(rows, place) == fewer)
      Reading { is_true: many.size > few.size, places: many + few }
    }
    :vowels_in(region, count) => {
      places = places_where(rows, place => {
        "AEIOU".bytes.has(mark_at(rows, place)) and lies_in(region, place, rows.size)
      })

      Reading { is_true: places.size == count, places }
    }
    :initial_count(letter, count) => counted(count, all.filter(word => word.text[0] == letter))
    :doubled_count(count) => counted(count, all.filter(word => {
      word.text.bytes.any(letter => word.text.contains("{Char(letter)}{Char(letter)}"))
    }))
    :tag_count(tag, count) => counted(count, all.filter(word => word.is_a(tag)))
    :none_in(tag, region) | :some_in(tag, region) => {
      words = all.filter(word => {
        word.is_a(tag) and word.places.any(place => lies_in(region, place, rows.size))
      })

      Reading { is_true: words.is_empty() == (statement is :none_in(_, _)), words }
    }
    :tag_at(tag, slot) => {
      words = all.filter(word => {
        word.direction == slot.direction and word.places[0] == (Int(slot.row), Int(slot.column))
      })

      Reading { is_true: words[0].is_a(tag), words }
    }
    :crossing(one, other) => {
      if not crossing_pairs(all, one, other).is_empty() { return Reading { is_true: true } }
      Reading { is_true: false, words: all.filter(word => word.is_a(one) or word.is_a(other)) }
    }
    :longest_last | :longest_first => {
      var ranked = all.sorted_by(word => word.text[..])
      if statement is :longest_first { ranked.reverse() }
      length = all.map(word => word.text.size).max() else panic("there's no word")
      at = ranked.find_where(word => word.text.size == length) else panic("one is the longest")
      Reading { is_true: at == ranked.size - 1, words: ranked[at..] }
    }
    :in_order(direction) => {
      words = all.filter(word => word.direction == direction)
      Reading { is_true: words == words.sorted_by(word => word.text[..]), words }
    }
  }
}

fn crossing_pairs(all: [Word], one: Tag, other: Tag) -> List<List<Text>> {
  var pairs = List<List<Text>>()
  for a in all {
    for b in all {
      if a.is_a(one) and b.is_a(other) and a.meets(b) { pairs.push([a.text, b.text]) }
    }
  }

  pairs
}

fn counted(count: Int, take words: List<Word>) -> Reading {
  Reading { is_true: words.size == count, words }
}

fn statements_about(grid: Grid) -> List<Statement> {
  var all: List<Statement> = [:longest_last, :longest_first, :in_order(:across), :in_order(:down)]
  for letter in 'A'..='Z' {
    all += [:letter_count(Ascii(letter), 2), :initial_count(Ascii(letter), 1)]
    if letter != 'A' { all.push(:outnumbers(Ascii(letter), 'A')) }
  }

  for count in 0..=5 {
    all.push(:doubled_count(count))
    for region in Region.all { all.push(:vowels_in(region, count)) }
  }

  for tag in Tag.all {
    all.push(:tag_count(tag, 1))
    for region in Region.all { all += [:none_in(tag, region), :some_in(tag, region)] }
    for slot in grid.shape.slots { all.push(:tag_at(tag, slot)) }
    for other in Tag.all { all.push(:crossing(tag, other)) }
  }

  all
}

fn compare(grid: Grid) {
  rows = picture_of(grid)
  words = words_in(rows)
  for statement in statements_about(grid) {
    (finding, plain) = (statement.check(grid), read_plainly(statement, rows, words))
    expect (statement, finding.is_true) == (statement, plain.is_true)
    cited = finding.entries.map(entry => entry.word)
    if statement is :crossing(one, other) and plain.is_true {
      // Any pair that crosses will do.
      expect crossing_pairs(words, one, other).has(cited)
    } else {
      expect (statement, cited.sorted()) == (statement, plain.words.map(word => word.text).sorted())
    }

    expect (statement, finding.squares.map(square => (square.row, square.column)))
      == (statement, plain.places)
  }
}

test "verdicts and evidence agree with a plain reading, in every pattern" {
  var rng = random.new(each(1..=4))
  for pattern in setter.patterns { compare(setter.set_crossword(pattern, edit rng)) }
}

test "verdicts and evidence agree with a plain reading, in any crossword that's set" (seed: u16) {
  var rng = random.new(seed)
  compare(setter.set_crossword(setter.patterns[seed % setter.patterns.size], edit rng))
}

test "verdicts and evidence agree with a plain reading, where HAKE has both tags of a crossing" {
  compare(grid_of(["HAKE#", "A##W#", "MOTEL", "#L##I", "#DUNE"]))
}
