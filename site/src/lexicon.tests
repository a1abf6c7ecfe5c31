test "a word has the tag of each section that it stands in" {
  parsed = parse("# A note\n[animal]\nCOD OWL\n\n[food]\nCOD\n")
  expect parsed.keys() == ["COD", "OWL"]
  expect parsed.get("COD") == [Tag.animal, Tag.food]
  expect parsed.get("OWL") == [Tag.animal]
}

test "only the words in the list are listed" {
  expect is_listed("OTTER") and has_tag("OTTER", :animal) and not has_tag("OTTER", :plant)
  expect not is_listed("OTTEZ") and not is_listed("otter") and not is_listed("")
  expect tags_of("LIME") == [Tag.plant, Tag.food, Tag.colour]
  expect tags_of("OTTEZ").is_empty()
}

test "every word is in capitals, has a length that the grids use, and has each tag once" {
  for word, _ in listed.tags_by_word {
    expect word.size is 3 | 4 | 5 | 7
    expect word.bytes.all(letter => letter is 'A'..='Z')
    expect Set.of(tags_of(word)).size == tags_of(word).size
  }
}

test "a word with a subject has none of the leftover tags" {
  for word, _ in listed.tags_by_word {
    expect tags_of(word).size == 1 or tags_of(word).all(tag => subjects.has(tag))
  }
}

test "the words of each length are all the listed ones, in order" {
  length = each(0..=7)
  words = words_of_length(length)
  expect words.is_sorted() and words.all(word => word.size == length and is_listed(word))
  expect Set.of(words).size == listed.tags_by_word.count((word, _) => word.size == length)
}
