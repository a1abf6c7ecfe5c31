import ./samples { entry_in }

const first = Part.chapter(1)

fn write(edit progress: Progress, name: Str, word: Str) {
  progress.take_step(first, :write(entry_in(first.open().puzzle.start(), name, word)))
}

fn standing(progress: Progress) -> (Int, Int?) {
  (progress.changes_in(first).size, progress.best_in(first))
}

test "there's no score until the last claim is true, and a longer win doesn't replace it" {
  var progress = Progress()
  write(edit progress, "3 Across", "WHEEL")
  write(edit progress, "1 Down", "DEW")
  expect standing(progress) == (2, none)
  write(edit progress, "1 Across", "FETA")
  expect standing(progress) == (3, some(3))
  write(edit progress, "6 Across", "DART")
  expect standing(progress) == (4, some(3))
  progress.take_step(first, :start_again)
  expect standing(progress) == (0, some(3))
}

test "an illegal change isn't saved, and there's nothing to undo at the start" {
  var progress = Progress()
  write(edit progress, "1 Across", "HILL")
  progress.take_step(first, :undo)
  expect standing(progress) == (0, none)
}

test "an illegal change in a save isn't what gets undone, and what follows it earns no score" {
  route = first.open().puzzle.route
  forged = entry_in(route.start(), "6 Across", "XXXX")
  var progress = Progress()
  progress.attempts[first.key()] = Attempt {
    changes: route.changes[..2] + [forged, route.changes[2]],
  }

  progress.take_step(first, :undo)
  expect standing(progress) == (1, none)
}

test "a chapter and the appendix with its number are kept apart" {
  var progress = Progress()
  appendix = Part.appendix(1)
  for change in appendix.open().puzzle.route.changes {
    progress.take_step(appendix, :write(change))
  }

  expect progress.best_in(appendix) == 4 and progress.last_part() == appendix
  expect standing(progress) == (0, none)
}

test "the contents have the chapters, and in order the appendices with changes or a score" {
  var progress = Progress()
  for (part, count) in [(Part.appendix(300), 1), (Part.appendix(20), 1), (Part.appendix(1), 4)] {
    changes = part.open().puzzle.route.changes
    for change in changes[..count] { progress.take_step(part, :write(change)) }
  }

  progress.take_step(:appendix(1), :start_again)
  progress.take_step(:appendix(20), :undo)
  expect progress.listed_parts().map(part => part.heading())[7..]
    == ["Chapter VIII", "Appendix 1", "Appendix 300"]
}

fn retract(edit progress: Progress, at: Int) {
  progress.take_step(first, :retract(Retraction { at, change: progress.changes_in(first)[at] }))
}

test "a retraction that wins is scored by the changes that are left, and none worsens a score" {
  var progress = Progress()
  write(edit progress, "6 Across", "DART")
  route = first.open().puzzle.route.changes
  for change in route { progress.take_step(first, :write(change)) }
  expect standing(progress) == (4, some(4))
  retract(edit progress, 0)
  expect progress.changes_in(first) == route and progress.best_in(first) == 3
  retract(edit progress, 2)
  expect standing(progress) == (2, some(3))
}

test "retracting a change that a later one depends on saves nothing new" {
  var progress = Progress()
  write(edit progress, "2 Down", "EYE")
  write(edit progress, "2 Down", "EWE")
  write(edit progress, "6 Across", "DART")
  before = copy progress
  retract(edit progress, 0)
  expect progress == before
}

test "retracting a change that isn't where it was saves nothing new" {
  var progress = Progress()
  write(edit progress, "2 Down", "EYE")
  write(edit progress, "6 Across", "DART")
  before = copy progress
  stale = Retraction { at: each(-1, 1, 2), change: before.changes_in(first)[0] }
  progress.take_step(first, :retract(stale))
  expect progress == before
}

test "retracting the last change saves just what Undo does" {
  var progress = Progress()
  for change in first.open().puzzle.route.changes[..each(1..=3)] {
    progress.take_step(first, :write(change))
  }

  var undone = copy progress
  undone.take_step(first, :undo)
  retract(edit progress, progress.changes_in(first).size - 1)
  expect progress == undone
}
