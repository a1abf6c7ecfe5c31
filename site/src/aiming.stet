// The aim that the player is making room for, for as long as it lasts.
import ./aim { Aim }
import ./grid { Entry, Grid }
import ./puzzle { agrees }
import ./statement { Statement }

// `on.lapse` hears that a change to the grid has ended the aim.
pub helper aiming(book: [Statement], grid: Grid, on.lapse) {
  pub var aim: Aim? = none

  // Any change but a step ends the aim for good, even if that change is then undone.
  task watch_grid {
    restart on grid.entries, @aim

    if @aim is some(aim) and aim.grid.entries != grid.entries {
      @aim = none
      on.lapse()
    }
  }

  pub fn aim_for(take aim: Aim?) { @aim = aim }

  // What's left to aim for once this change is made. There's nothing unless it's a step, nor if it
  // writes the aim or wins.
  pub fn after(change: Entry) -> Aim? {
    next = try @aim?.after(change)
    if next.is_there() or agrees(book, next.grid) { none } else { next }
  }
}
