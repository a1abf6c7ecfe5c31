// Sets a new crossword, by filling one of a few patterns with words at random.
import random { Rng }
import ./grid { Grid }
import ./lexicon
import ./shape { Shape, Slot, Square }

// Each has one longest slot, and few enough crossings that its words can still be changed.
pub const patterns: List<List<Str>> = [
  ["...#.", ".#.#.", ".#...", ".###.", "....#"],
  ["....#", ".##.#", ".....", "#.##.", "#...."],
  ["#...#", ".#.#.", "...#.", ".###.", "....."],
  ["##.#...", "#...##.", ".#.#.#.", ".......", ".#.#.#.", ".##...#", "...#.##"],
  ["...#.##", ".##....", ".#.#.##", ".......", "##.#.#.", "....##.", "##.#..."],
  ["...#...", ".###.##", ".#.#.#.", ".......", ".#.#.#.", "##.###.", "...#..."],
  ["####...", "....##.", "##.#.#.", ".......", ".#.#.##", ".##....", "...####"],
  ["....###", ".###...", ".#.#.##", ".......", "##.#.#.", "...###.", "###...."],
]

type Letters = Map<Square, u8>

// Dead ends are rare in these patterns, so it starts again in place of backtracking.
pub fn set_crossword(pattern: [Str], edit rng: Rng) -> Grid {
  shape = Shape.of(pattern) else panic("a pattern isn't square")
  loop {
    letters = fill(shape, edit rng) else continue
    rows = List.filled_by(shape.size, row => row_text(letters, row, shape.size))
    if Grid.of(rows.map(row => row[..])) is some(grid) { return grid }
  }
}

fn fill(shape: Shape, edit rng: Rng) -> Letters? {
  var letters = Letters()
  for slot in shape.slots.sorted_by(slot => -slot.length) {
    word = try pick_word(words_matching(letters, slot), edit rng)
    for steps, square in slot.squares() { letters[square] = word[steps] }
  }

  letters
}

fn words_matching(letters: Letters, slot: Slot) -> List<Text> {
  var words = lexicon.words_of_length(slot.length).list()
  for steps, square in slot.squares() {
    if letters.get(square) is some(letter) { words.retain(word => word[steps] == letter) }
  }

  words
}

// Words with a subject are favoured, since they give the historian something to write about.
fn pick_word(words: [Text], edit rng: Rng) -> Text? {
  rng.sample(words, 8).max_by(word => lexicon.has_subject(word))
}

fn row_text(letters: Letters, row: Int, size: Int) -> Text {
  List.filled_by(size, column => letters.get(Square { row, column }) else '#').utf8_lossy()
}
