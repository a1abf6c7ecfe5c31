import ./contents { Part }
import ./samples { entry_in }

fn forecast_at_start(part: Part, name: Str, word: Str) -> Forecast? {
  puzzle = part.open().puzzle
  Forecast.of(puzzle.book, puzzle.start(), entry_in(puzzle.start(), name, word))
}

test "a forecast counts altered crossings, and leaves out the claims that would read the same" {
  expect forecast_at_start(:chapter(5), "1 Across", "CAB") == Forecast {
    rulings: [
      none,
      Ruling { is_true: false, note: "The north has one: LATHE." },
      none,
      Ruling { is_true: true, note: "CHIP crosses POACHER." },
      none,
    ],
    wins: false,
  }
}

test "a word that can't be written has no forecast" {
  expect forecast_at_start(:chapter(5), "1 Across", each("BUS", "EEL", "SAW", "SXW")) is none
}

test "only the last change of a route is forecast to win" {
  puzzle = Part.chapter(each(1..=8)).open().puzzle
  for at, change in puzzle.route.changes {
    expect Forecast.of(puzzle.book, puzzle.route.grids[at], change)?.wins
      == (at + 1 == puzzle.par())
  }
}
