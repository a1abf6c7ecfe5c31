// Which crossings a word would spoil.
import ./fitting { crossed }
import ./grid { Entry, Grid, spoiled_slots, spoils }
import ./lexicon { is_listed }
import ./shape { Slot }

// Whether these are slots of the grid that cross `slot`, with none of them twice.
pub spec fn are_crossings(grid: Grid, slot: Slot, crossings: [Slot]) -> Bool {
  grid.shape.slots.has(slot) and every later in 0..crossings.size {
    grid.shape.slots.has(crossings[later])
      and crossings[later].crosses(slot)
      and every earlier in 0..later { crossings[earlier] != crossings[later] }
  }
}

// They come in the order of their numbers.
pub fn slots_spoiled_by(grid: Grid, aim: Entry) -> List<Slot> {
  require grid.shape.slots.has(aim.slot) and aim.word.size == aim.slot.length
  claim result == spoiled_slots(grid, aim)
  claim are_crossings(grid, aim.slot, result)

  var spoiled = List<Slot>()
  for at, other in grid.entries {
    invariant spoiled == grid.shape.slots[..at].filter(slot => spoils(grid, aim, slot))

    if is_spoiled(grid, aim, other) { spoiled.push(other.slot) }
  }

  spoiled
}

fn is_spoiled(grid: Grid, aim: Entry, other: Entry) -> Bool {
  proved require grid.entries.has(other) and aim.word.size == aim.slot.length
  claim result == spoils(grid, aim, other.slot)

  other.slot.crosses(aim.slot) and not is_listed(crossed(other, aim))
}
