fn sample() -> Shape {
  Shape.of(["...#.", ".#.#.", ".#...", ".###.", "....#"]) else panic("the sample is square")
}

test "slots are found and numbered as in a newspaper" {
  shape = sample()
  listed = shape.slots_in_print_order().map(slot => "{shape.name_of(slot)} ({slot.length})")
  expect listed
    == ["1 Across (3)", "4 Across (3)", "5 Across (4)", "1 Down (5)", "2 Down (3)", "3 Down (4)"]
  expect shape.number_at(Square { row: 0, column: 1 }) is none
}

test "slots cross only where they share a square" {
  shape = sample()
  first = shape.slots_in_print_order()[0]
  crossing = shape.slots_in_print_order().filter(slot => slot.crosses(first))
  expect crossing.map(slot => shape.name_of(slot)) == ["1 Down", "2 Down"]
}

test "a picture has to be square, and of a size that fits" {
  expect Shape.of([]) is none
  expect Shape.of(["...", "..", "..."]) is none
  expect Shape.of(["........"].repeat(8)) is none
}
