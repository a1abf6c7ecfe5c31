// Plays at random, mostly with blocked words, and reads the whole page for words that aren't
// listed.
import random { Rng }
import test_tabs { BrowserTab, css, open_tab, role }
import ./fitting { all_moves }
import ./grid { Entry, Grid }
import ./lexicon { is_listed, subjects, words_of_length }
import ./playing { as_drawn, write_change }
import ./samples { part_numbered }
import ./wording { series }

with test_tabs

// The runs of capitals that the page shows, or gives to a screen reader.
fn words_on(tab: BrowserTab) -> List<Text> {
  // `screen` runs the card's rows together, so they're read apart.
  lines =
    tab.screen().lines().filter(line => not line.starts_with("<Words:")).map(line => Text(line))
  text = (lines + tab.texts(css(".offer > *"))).join(" ")
  capitals = text.bytes.map(byte => if byte is 'A'..='Z' { byte } else { ' ' }).utf8_lossy()
  heading = tab.texts(css(".book hgroup p")).join("")
  capitals.words()
    .list()
    .filter(run => run.size > 1 and not heading.ends_with(" {run}"))
    .map(run => Text(run))
}

fn expect_only_listed(tab: BrowserTab, grid: Grid) {
  shown = words_on(tab)
  expect grid.entries.all(entry => shown.has(entry.word))
  expect shown.filter(word => not is_listed(word)) == []
  drawn = grid.shape.slots.map(slot => as_drawn(tab, slot))
  expect drawn.filter(word => not is_listed(word) and not word.has('?')) == []
}

// A plain model: the words that wouldn't be listed if `change` were written over them regardless.
fn spoiled_by_overwriting(grid: Grid, change: Entry) -> List<Entry> {
  grid.entries
    .filter(entry => {
      letters = entry.slot.squares().map(square => {
        if change.slot.squares().find(square) is some(at) {
          change.word[at]
        } else {
          u8(grid.letter_at(square))
        }
      })

      not is_listed(letters.utf8_lossy())
    })
    .sorted_by(entry => grid.shape.number_at(entry.slot.square(0)) else 0)
}

// A listed word that would spoil at least one crossing.
fn blocked_change(grid: Grid, edit rng: Rng) -> Entry {
  loop {
    slot = grid.shape.slots[rng.below(grid.shape.slots.size)]
    words = words_of_length(slot.length)
    change = Entry { slot, word: words[rng.below(words.size)] }
    if not spoiled_by_overwriting(grid, change).is_empty() { return change }
  }
}

test "the page shows only listed words, whatever is searched for, pencilled or refused" {
  set_time_limit(120s)
  number = each(1..=10)
  var rng = random.new(number), grid: Grid = part_numbered(number).open().puzzle.start()
  tab = open_tab("/?part={part_numbered(number).key()}")
  for _ in 0..3 {
    change = blocked_change(grid, edit rng)
    write_change(tab, grid, change)
    expect_only_listed(tab, grid)

    tab.type("Letters or a word", "")
    tab.type("Subject", subjects[rng.below(subjects.size)].plural)
    for _ in 0..2 { tab.press_in("Letters or a word", "up") }
    expect_only_listed(tab, grid)

    // The card stays open while another tab alters the grid under the pencil.
    moves = all_moves(grid)
    move = moves[rng.below(moves.size)]
    other = open_tab(tab.address())
    write_change(other, grid, move.change)
    other.close()
    grid = copy move.after
    expect_only_listed(tab, grid)
    tab.click("Put the card away")
  }
}

test "a blocked word's refusal, row and pencilling give just the crossings that it would spoil" {
  set_time_limit(120s)
  number = each(1..=10)
  var rng = random.new(100 + number)
  grid = part_numbered(number).open().puzzle.start()
  tab = open_tab("/?part={part_numbered(number).key()}")
  for _ in 0..5 {
    change = blocked_change(grid, edit rng)
    spoiled = spoiled_by_overwriting(grid, change)
    write_change(tab, grid, change)

    places = spoiled.map(entry => "{entry.word} at {grid.shape.name_of(entry.slot)}")
    expect tab.texts(role(:alert)) == ["{change.word} would spoil {series(places)}."]
    expect tab.texts(css(".offer small"))
      == if tab.count(role(:button, "Make room")) == 1 {
        ["alter {series(spoiled.map(entry => grid.shape.name_of(entry.slot)))}"]
      } else {
        ["spoils {spoiled.map(entry => entry.word).join(", ")}"]
      }

    for at, square in change.slot.squares() {
      is_spoiling = spoiled.any(entry => entry.slot.covers(square))
      expect as_drawn(tab, change.slot)[at] == if is_spoiling { '?' } else { change.word[at] }
    }

    expect tab.count(css(".spoiled")) == spoiled.size
    tab.press("escape")
  }
}
