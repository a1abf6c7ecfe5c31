// Draws a crossword in SVG, with whatever has been pasted on it or ringed.
import ./grid { Grid }
import ./offers { Offer }
import ./pencil { marks_for }
import ./shape { Slot, Square }
import ./statement { Finding, Region, region_depth }

// A square's side, and the room round the grid for the compass points, in the drawing's units.
const side = 60
const margin = 24

// A finding to point out, and the region that its claim is about.
pub data Evidence { finding: Finding, region: Region? }

// Letters that differ from `original` are drawn on slips of paper. `pencilled` is a word that's
// being considered, and isn't yet part of the grid.
pub view Board(
  grid: Grid,
  original: Grid,
  evidence: Evidence? = none,
  selected: Slot? = none,
  pencilled: Offer? = none,
  on.choose: Square,
) {
  live width = grid.shape.size * side
  live words = grid.shape.slots_in_print_order().map(slot => grid.word_at(slot))

  <svg
    class="board"
    viewBox="{-margin} {-margin} {@width + 2 * margin} {@width + 2 * margin}"
    role="img"
    aria-label="A crossword of the words {@words.join(", ")}"
  >
    <rect class="ground" x="-2" y="-2" width={@width + 4} height={@width + 4}/>
    for square in grid.shape.open_squares key (square.row, square.column) {
      <g
        class="square"
        role="presentation"
        class.selected={selected?.covers(square) == true}
        data-square="{square.row},{square.column}"
        transform={corner_of(square)}
        on.click={on.choose(square)}
      >
        <rect class="paper" width={side} height={side}/>
        <Letter letter={grid.letter_at(square)} was={original.letter_at(square)} square={square}/>
        if grid.shape.number_at(square) is some(number) {
          <text class="number" x="4" y="14">{number}</text>
        }
      </g>
    }
    if pencilled is some(offer) { <Pencilling offer={offer} grid={grid}/> }
    for region in Region.all {
      <CompassPoint region={region} width={@width} is_cited={evidence?.region == region}/>
    }
    // The rings are about the grid as it stands, so they'd mislead if drawn over pencilled letters.
    if pencilled is none and evidence is some(shown) { <Rings finding={shown.finding}/> }
  </svg>
}

fn corner_of(square: Square) -> Text { "translate({square.column * side} {square.row * side})" }

view Letter(letter: Ascii, was: Ascii, square: Square) {
  // Each slip is stuck on a little crooked, and always the same way.
  live tilt = (square.row * 5 + square.column * 3 + letter) % 11 - 5

  if letter == was {
    <text class="letter" x="30" y="43">"{Char(letter)}"</text>
  } else {
    <g class="slip" key={letter} style.rotate="{@tilt}deg">
      <rect x="8" y="9" width="45" height="45"/>
      <text class="letter" x="30" y="43">"{Char(letter)}"</text>
    </g>
  }
}

// Shows the letters that a word would alter, and the crossings that it would spoil.
view Pencilling(offer: Offer, grid: Grid) {
  live marks = marks_for(grid, offer.change)

  <g class="pencilling">
    for steps, square in offer.change.slot.squares() key steps {
      letter = @marks[steps]
      if letter != grid.letter_at(square) {
        <g transform={corner_of(square)}>
          <rect class="tracing" x="10" y="11" width="43" height="43" rx="3"/>
          <text class="pencil" x="31" y="44">"{Char(letter)}"</text>
        </g>
      }
    }
    for slot in offer.spoiled() key slot { <Loop slot={slot} class="spoiled"/> }
  </g>
}

// Every region is drawn as the north is, and then turned about the middle of the grid.
view CompassPoint(region: Region, width: Int, is_cited: Bool) {
  live middle = width / 2

  <g
    class="compass"
    class.cited={is_cited}
    transform="rotate({bearing(region)} {@middle} {@middle})"
  >
    if is_cited {
      <rect
        class="region"
        data-region={region.name}
        x="-2"
        y={-margin + 1}
        width={width + 4}
        height={region_depth * side + margin - 1}
      />
    }
    <text x={@middle} y="-8" transform={if region == :south { "rotate(180 {@middle} -12)" }}>
      {region.name}
    </text>
  </g>
}

table bearing(region: Region) -> Int {
  :north => 0
  :east  => 90
  :south => 180
  :west  => 270
}

view Rings(finding: Finding) {
  <g class="rings" class.true={finding.is_true}>
    for i, entry in finding.entries key i { <Loop slot={entry.slot} class="ring"/> }
    for i, square in finding.squares key i {
      <circle class="ring" cx="30" cy="31" r="24" pathLength="1" transform={corner_of(square)}/>
    }
  </g>
}

// A line drawn round a whole word.
view Loop(slot: Slot, ...rect) {
  live long = slot.length * side - 10

  <rect
    x={slot.column * side + 5}
    y={slot.row * side + 5}
    width={if slot.direction == :across { @long } else { side - 10 }}
    height={if slot.direction == :down { @long } else { side - 10 }}
    rx="25"
    pathLength="1"
    ...
  />
}
