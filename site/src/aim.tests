import random
import ./contents { Part }
import ./reach { plainly_reaches, played_grid, words_within_reach }
import ./samples { entry_in }
import ./setter

fn aim_at_start(chapter: Part, name: Str, word: Str) -> Aim? {
  grid = copy chapter.open().puzzle.start()
  Aim.of(grid, entry_in(grid, name, word))
}

test "only a word that's within reach can be an aim" {
  expect aim_at_start(:chapter(5), "5 Across", "BROTHER") is not none
  expect aim_at_start(
    :chapter(5),
    "5 Across",
    each("BUTCHER", "POACHER", "BROTHEX", "SAW", "CAFÉ", ""),
  ) is none
  expect aim_at_start(:chapter(5), "1 Across", "CAB") is none
}

test "a word that clears one crossing isn't a step, if nothing could clear the next after it" {
  aim = aim_at_start(:chapter(1), "1 Down", "EMU") else panic("it's within reach")
  expect aim.steps().map(step => step.word) == ["BASE"]
  expect aim.after(entry_in(aim.grid, "1 Across", "CASE")) is none
  expect aim.after(entry_in(aim.grid, "2 Down", "EYE")) is none
}

test "the steps are those that trying every change finds, and any of them leads to the aim" {
  set_time_limit(120s)
  pattern = each(0..setter.patterns.size)
  var rng = random.new(pattern)
  grid = played_grid(pattern, edit rng)
  for slot in grid.shape.slots {
    // The last ones spoil most.
    found = words_within_reach(grid, slot).reversed()
    for reach in found.first_items(3) + rng.sample(found, 3) {
      var aim = Aim.of(grid, Entry { slot, word: reach.word }) else panic("it was listed")
      for at, crossing in reach.spoiled {
        steps = aim.steps()
        expect steps
          == moves_in(aim.grid, crossing)
            .filter(move => plainly_reaches(move.after, aim.entry, reach.spoiled[at + 1..]))
            .map(move => move.change)
        aim = aim.after(steps[rng.below(steps.size)]) else panic("it was offered")
      }

      expect aim.slot() == slot and aim.steps().is_empty()
      expect aim.is_there() or aim.grid.with_entry(aim.entry).word_at(slot) == reach.word
    }
  }
}
