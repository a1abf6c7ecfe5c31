// The built-in list of tagged words, which is read from words.txt when the page is built.

// `noun` and `plural` are how the book speaks of words that have the tag.
pub table Tag | noun: Str          | plural: Str {
  animal      | "animal"           | "animals"
  plant       | "plant"            | "plants"
  food        | "refreshment"      | "refreshments"
  body        | "body part"        | "body parts"
  clothing    | "garment"          | "garments"
  tool        | "tool"             | "tools"
  household   | "household object" | "household objects"
  place       | "place"            | "places"
  weather     | "weather word"     | "weather words"
  person      | "person"           | "people"
  colour      | "colour"           | "colours"
  music       | "musical term"     | "musical terms"
  vehicle     | "vehicle"          | "vehicles"
  action      | "action"           | "actions"
  quality     | "quality"          | "qualities"
  sundry      | "sundry"           | "sundries"
}

// The last three tags only go to words that have no other, so the book doesn't write about them.
pub const subjects: List<Tag> = Tag.all.filter(tag => tag is not :action | :quality | :sundry)

const source: [u8] = embed "words.txt"
const tags_by_word: Map<Text, List<Tag>> = parse(source.utf8() else panic("words.txt isn't text"))

const max_length = 7

const words_by_length: List<List<Text>> = List.filled_by(max_length + 1, length => {
  tags_by_word.keys().filter(word => word.size == length).sorted()
})

fn parse(text: Str) -> Map<Text, List<Tag>> {
  var found = Map<Text, List<Tag>>(), tag = Tag.sundry
  for line in text.lines() {
    if line.starts_with("#") { continue }
    if line.strip_prefix("[") is some(heading) {
      tag = Tag.from_name(heading.trim_suffix("]")) else panic("words.txt has an unknown tag")
      continue
    }

    for word in line.words() { found.get_or_insert(word, []).push(tag) }
  }

  found
}

pub fn is_listed(word: Str) -> Bool { tags_by_word.has(word) }

pub fn tags_of(word: Str) -> List<Tag> { tags_by_word.get(word) else [] }

pub fn has_tag(word: Str, tag: Tag) -> Bool {
  tags_by_word.get(word) is some(tags) and tags.has(tag)
}

// These are in alphabetical order.
pub fn words_of_length(length: Int) -> [Text] { words_by_length[length] }

pub fn has_subject(word: Str) -> Bool { subjects.any(tag => has_tag(word, tag)) }
