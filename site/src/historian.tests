test "an invented puzzle has five claims, of which four start false" {
  number = each(1..=40)
  invented = invent(number)
  expect invented.book.size == 5
  expect invented.par() == if invented.start().shape.size == 5 { 3 } else { 4 }
  expect invented.book.count(statement => not statement.check(invented.start()).is_true) == 4
}

test "no invented puzzle is won in one change, or before its route ends" {
  number = each(41..=80)
  invented = invent(number)
  expect not fitting.all_moves(invented.start()).any(move => agrees(invented.book, move.after))
  expect invented.route.grids.count(grid => agrees(invented.book, grid)) == 1
}

test "a number always gives the same puzzle, and the next number another" {
  expect invent(7) == invent(7) and invent(7) != invent(8)
}
