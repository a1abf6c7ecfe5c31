test "each pattern has one longest slot, and no square outside a slot" {
  for pattern in patterns {
    shape = Shape.of(pattern) else panic("a pattern isn't square")
    expect shape.slots.count(slot => slot.length == shape.size) == 1
    expect shape.open_squares.all(square => shape.slots.any(slot => slot.covers(square)))
  }
}

test "each pattern can be filled" (seed: u16) {
  var rng = random.new(seed)
  pattern = patterns[seed % patterns.size]
  expect some(set_crossword(pattern, edit rng).shape.value) == Shape.of(pattern)
}
