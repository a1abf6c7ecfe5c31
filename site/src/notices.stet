// What the card says above its list: how many words there are, or why one was refused, and whether
// the pencilled word would win.
import ./aim { Aim }
import ./grid { Entry, Grid }
import ./offers { Offer, Search }
import ./wording

// The `offers` are those that match the `search`, and `are_steps` if they lead toward an aim.
// `tried` is the change that was last refused.
pub view Notices(
  grid: Grid,
  search: Search,
  offers: [Offer],
  are_steps: Bool,
  tried: Entry?,
  would_win: Bool,
  can_write: Bool,
  on.write,
  on.aim: Aim,
) {
  live objection = if tried is some(change) { objection_to(grid, change) } else { none }
  live possible_aim = if tried is some(change) { Aim.of(grid, change) } else { none }
  live longest_objection = longest_objection_to(grid, offers)

  // A refusal takes the tally's place, but gives way while a word that would win is pencilled.
  live refusal = if would_win { none } else { @objection }

  // Room is kept for the longest refusal, so that the list keeps still.
  <div class="notices">
    <div class="reserved" data-longest={@longest_objection}></div>
    <div class="summary">
      if @refusal is none {
        <p class="tally">
          if are_steps { {tally_of_steps(offers.size)} } else { {tally(offers, search)} }
        </p>
      }
      <p class="winner" role="status">
        if would_win { "This would win." }
      </p>
      if can_write {
        <button class="small primary" on.click={on.write()}>"Write"</button>
      }
    </div>
    if @refusal is some(text) {
      <div class="refusal">
        if @possible_aim is some(goal) {
          <button class="small primary" on.click={on.aim(goal)}>"Make room"</button>
        }
        <p class="objection" role="alert">{text}</p>
      </div>
    }
  </div>
}

fn objection_to(grid: Grid, change: Entry) -> Text? {
  _ = grid.with_entry(change) catch refusal {
    return wording.objection(refusal, change, grid.shape)
  }

  none
}

// The refusal that names the most crossings, and the longest of them.
fn longest_objection_to(grid: Grid, offers: [Offer]) -> Text? {
  worst =
    try offers.max_by(offer => (offer.spoiled().size, offer.spoiled().sum(slot => slot.length)))
  objection_to(grid, worst.change)
}

fn tally(offers: [Offer], search: Search) -> Text {
  match offers.count(offer => offer.fits()) {
    0 if offers.any(offer => offer.is_within_reach()) => "No word fits yet."
    0 if search == Search {} => "No other word fits here, or is within reach."
    0 if offers.is_empty() => "No other listed word of this length matches."
    0 => "None of these fits, or is within reach."
    1 => "1 word fits."
    count => "{count} words fit."
  }
}

fn tally_of_steps(count: Int) -> Text {
  match count {
    0 => "No word that makes room matches."
    1 => "1 word makes room."
    else => "{count} words make room."
  }
}
