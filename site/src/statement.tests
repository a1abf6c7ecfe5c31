import ./samples { grid_of, sample_rows, slot_named }

// The sample is this crossword.
//
//     C A T # P
//     R # O # A
//     E # E E L
//     E # # # E
//     P E A R #

// The verdict, and then the words or the squares that are cited for it.
fn report(statement: Statement, rows: [Str] = sample_rows) -> Text {
  finding = statement.check(grid_of(rows))
  words = finding.entries.map(entry => entry.word)
  squares = finding.squares.map(square => "{square.row},{square.column}")
  "{finding.is_true}: {(words + squares).join(" ")}"
}

test "a letter where two words cross is counted once" {
  expect report(:letter_count('E', 6)) == "true: 2,0 2,2 2,3 3,0 3,4 4,1"
  expect report(:letter_count('T', 2)) == "false: 0,2"
  expect report(:letter_count('S', 0)) == "true: "
}

test "a tie doesn't outnumber" {
  expect report(:outnumbers('A', 'R')) == "true: 0,1 1,4 4,2 1,0 4,3"
  expect report(:outnumbers('P', 'R')) == "false: 0,4 4,0 1,0 4,3"
}

test "each region is two squares deep" {
  expect report(:vowels_in(:north, 3)) == "true: 0,1 1,2 1,4"
  expect report(:vowels_in(:south, 3)) == "false: 3,0 3,4 4,1 4,2"
  expect report(:vowels_in(:west, 4)) == "true: 0,1 2,0 3,0 4,1"
  expect report(:vowels_in(:east, 3)) == "true: 1,4 2,3 3,4"
}

test "words are counted by their initials, their doubled letters and their tags" {
  expect report(:initial_count('P', 2)) == "true: PALE PEAR"
  expect report(:initial_count('C', 1)) == "false: CAT CREEP"
  expect report(:doubled_count(2)) == "true: CREEP EEL"
  expect report(:tag_count(:animal, 2)) == "true: CAT EEL"
  expect report(:tag_count(:food, 2)) == "false: PEAR"
}

test "a word stands in a region if one of its letters does" {
  expect report(:none_in(:animal, :north)) == "false: CAT"
  expect report(:none_in(:animal, :south)) == "true: "
  expect report(:some_in(:plant, :east)) == "true: PEAR"
  expect report(:some_in(:body, :west)) == "false: "
}

test "a slot's own word is the evidence for its tag" {
  slot = slot_named(grid_of(sample_rows), "2 Down")
  expect report(:tag_at(:body, slot)) == "true: TOE"
  expect report(:tag_at(:animal, slot)) == "false: TOE"
}

test "two words cross only if they share a square" {
  expect report(:crossing(:body, :animal)) == "true: TOE CAT"
  expect report(:crossing(:animal, :plant)) == "false: CAT EEL PEAR"
  expect report(:crossing(:plant, :food)) == "false: PEAR"
}

test "the longest word is cited with those on the wrong side of it" {
  expect report(:longest_first) == "false: CREEP CAT"
  expect report(:longest_last) == "false: CREEP TOE PALE EEL PEAR"
  expect report(:longest_last, rows: ["WASP", "#R##", "#T##", "####"]) == "true: WASP"
  expect report(:longest_first, rows: ["ACID", "#A##", "#T##", "####"]) == "true: ACID"
}

test "where two words tie for longest, neither is the longest word" {
  expect not Statement.longest_last.check(grid_of(["CAT", "##A", "##P"])).is_true
}

test "words are in order by their numbers" {
  expect report(:in_order(:across)) == "true: CAT EEL PEAR"
  expect report(:in_order(:down)) == "false: CREEP TOE PALE"
}
