// The newspaper cutting: the crossword, and its words listed where the clues would be.
import ./board { Board, Evidence }
import ./grid { Grid }
import ./lexicon
import ./offers { Offer }
import ./shape { Direction, Slot, Square }
import ./tags { Tags }

pub view Cutting(
  grid: Grid,
  original: Grid,
  evidence: Evidence?,
  selected: Slot?,
  pencilled: Offer?,
  on.select: Slot,
) {
  // Where two words cross, a second press chooses the other one.
  fn choose_square(square: Square) {
    slots = grid.shape.slots_in_print_order().filter(slot => slot.covers(square))
    on.select(slots.first_where(slot => selected != slot) else slots.first() else return)
  }

  <section class="cutting" aria-label="The crossword">
    <div id="puzzle" class="puzzle">
      <Board
        grid={grid}
        original={original}
        evidence={evidence}
        selected={selected}
        pencilled={pencilled}
        on.choose={choose_square(value)}
      />
    </div>
    <div class="clues">
      for direction in Direction.all {
        <div>
          <h3 class="small-caps">{direction.label}</h3>
          for slot in grid.shape.slots if slot.direction == direction key slot {
            <Clue
              grid={grid}
              slot={slot}
              is_selected={selected == slot}
              on.press={on.select(slot)}
            />
          }
        </div>
      }
    </div>
  </section>
}

pub fn clue_id(slot: Slot) -> HtmlName { "clue-{slot.row}-{slot.column}-{slot.direction.name}" }

view Clue(grid: Grid, slot: Slot, is_selected: Bool, on.press) {
  <button
    id={clue_id(slot)}
    class="plain clue"
    aria-label="{grid.shape.name_of(slot)}, {grid.word_at(slot)}"
    aria-description={lexicon.tags_of(grid.word_at(slot)).map(tag => tag.noun).join(", ")}
    aria-pressed={is_selected}
    on.click={on.press()}
  >
    if grid.shape.number_at(slot.square(0)) is some(number) { <span class="label">{number}</span> }
    <span class="answer"><b>{grid.word_at(slot)}</b><Tags word={grid.word_at(slot)}/></span>
  </button>
}
