// The built-in list of tagged words, which is read from words.txt when the page is built.

// `noun` and `plural` are how the book speaks of words that have the tag.
pub table Tag | noun: Str          | plural: Str {
  animal      | "animal"           | "animals"
  plant       | "plant"            | "plants"
  food        | "refreshment"      | "refreshments"
  body        | "body part"        | "body parts"
  clothing    | "garment"          | "garments"
  tool        | "tool"             | "tools"
  household   | "household object" | "household objects"
  place       | "place"            | "places"
  weather     | "weather word"     | "weather words"
  person      | "person"           | "people"
  colour      | "colour"           | "colours"
  music       | "musical term"     | "musical terms"
  vehicle     | "vehicle"          | "vehicles"
  action      | "action"           | "actions"
  quality     | "quality"          | "qualities"
  sundry      | "sundry"           | "sundries"
}

// The last three tags only go to words that have no other, so the book doesn't write about them.
pub const subjects: List<Tag> = Tag.all.filter(tag => tag is not :action | :quality | :sundry)

const source: [u8] = embed "words.txt"
const listed: WordList = WordList.of(parse(source.utf8() else panic("words.txt isn't text")))

const max_length = 7

// A proof can't read so long a list, so this type says what's true of it.
type WordList { tags_by_word: Map<Text, List<Tag>>, words_by_length: List<List<Text>> }
  claim every word, _ in @tags_by_word { is_in_capitals(word) }
  claim every length in 0..@words_by_length.size {
    every word: Text {
      @words_by_length[length].has(word) == (@tags_by_word.has(word) and word.size == length)
    }
  }

fn WordList.of(tags_by_word: Map<Text, List<Tag>>) -> WordList {
  if not tags_by_word.all((word, _) => is_in_capitals(word)) {
    panic("words.txt has a word that isn't in capitals")
  }

  words_by_length = List.filled_by(max_length + 1, length => {
    tags_by_word.keys().filter(word => word.size == length).sorted()
  })

  WordList { tags_by_word, words_by_length }
}

pub fn is_in_capitals(word: Str) -> Bool { word.bytes.all(letter => 'A' <= letter <= 'Z') }

fn parse(text: Str) -> Map<Text, List<Tag>> {
  var found = Map<Text, List<Tag>>(), tag = Tag.sundry
  for line in text.lines() {
    if line.starts_with("#") { continue }
    if line.strip_prefix("[") is some(heading) {
      tag = Tag.from_name(heading.trim_suffix("]")) else panic("words.txt has an unknown tag")
      continue
    }

    for word in line.words() { found.get_or_insert(word, []).push(tag) }
  }

  found
}

pub fn is_listed(word: Str) -> Bool {
  claim if result { is_in_capitals(word) }

  listed.tags_by_word.has(word)
}

pub fn tags_of(word: Str) -> List<Tag> { listed.tags_by_word.get(word) else [] }

pub fn has_tag(word: Str, tag: Tag) -> Bool {
  listed.tags_by_word.get(word) is some(tags) and tags.has(tag)
}

// These are in alphabetical order.
pub fn words_of_length(length: Int) -> [Text] {
  claim every word: Text {
    result.has(word) == (is_listed(word) and word.size == length)
  }

  listed.words_by_length[length]
}

pub fn has_subject(word: Str) -> Bool { subjects.any(tag => has_tag(word, tag)) }
