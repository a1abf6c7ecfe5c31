// The eight chapters of the book. They're constants, so a chapter that isn't a sound puzzle stops
// the build.
import ./grid { Entry, Grid }
import ./puzzle { Puzzle }
import ./shape { Slot }
import ./statement { Statement }
import ./trail { Trail }

pub data Chapter { title: Text, opening: Text, puzzle: Puzzle }

pub const chapters: List<Chapter> = [
  Chapter {
    title: "The Tuesday Fragment",
    opening: "Of the Tuesday Fragment, which I have not thought it necessary to examine, three things are certain.",
    puzzle: assemble(
      ["HAZE#", "O##W#", "BLUES", "#I##O", "#DOLT"],
      [:letter_count('E', 4), :none_in(:animal, :north), :longest_last],
      [("3 Across", "WHEEL"), ("1 Down", "DEW"), ("1 Across", "FETA")],
    ),
  },
  Chapter {
    title: "The Dentist’s Waiting Room",
    opening: "I saw this specimen once, upside down, on another patient’s knee. My recollection is exact.",
    puzzle: assemble(
      ["#BUD#", "T#R#M", "OWN#I", "W###T", "NURSE"],
      [
        :tag_count(:body, 2),
        :none_in(:plant, :north),
        :tag_at(:place, Slot { row: 1, column: 0, direction: :down, length: 4 }),
        :letter_count('E', 4),
        :vowels_in(:north, 2),
      ],
      [("2 Down", "EEL"), ("4 Down", "KNEE"), ("1 Across", "LEG")],
    ),
  },
  Chapter {
    title: "The Vicarage Puzzle",
    opening: "The vicar, who solved it, disputes my account. He is too close to the material.",
    puzzle: assemble(
      ["VASE#", "E##L#", "THUMB", "#A##U", "#GOLD"],
      [
        :none_in(:animal, :west),
        :outnumbers('O', 'A'),
        :crossing(:tool, :place),
        :tag_at(:music, Slot { row: 2, column: 1, direction: :down, length: 3 }),
      ],
      [("1 Across", "LOPE"), ("1 Down", "RUT"), ("4 Down", "HUB"), ("6 Across", "MELT")],
    ),
  },
  Chapter {
    title: "The Chip-Paper Palimpsest",
    opening: "Much of the original was obscured by vinegar, which has left me free to be definitive.",
    puzzle: assemble(
      ["SINK###", "U###WAG", "D#L#A##", "SEASIDE", "##M#F#V", "TAP###E", "###CORN"],
      [
        :none_in(:household, :south),
        :some_in(:clothing, :north),
        :crossing(:place, :person),
        :tag_count(:food, 2),
        :initial_count('H', 2),
      ],
      [("6 Across", "HUB"), ("1 Across", "SARI"), ("3 Down", "HAKE")],
    ),
  },
  Chapter {
    title: "The Gamekeeper’s Codex",
    opening: "Lesser scholars have been content to count its letters. I have preferred to know.",
    puzzle: assemble(
      ["SAW#L##", "H##MALT", "I#L#T##", "POACHER", "##P#E#E", "WREN##E", "##L#EEL"],
      [
        :letter_count('L', 6),
        :none_in(:tool, :north),
        :vowels_in(:south, 4),
        :crossing(:food, :person),
        :some_in(:household, :south),
      ],
      [("1 Across", "CAB"), ("3 Across", "BILL"), ("4 Down", "EASEL"), ("7 Across", "BLED")],
    ),
  },
  Chapter {
    title: "The Nursery Drawer",
    opening: "It lined a drawer for sixty years, face down. I did not need to turn it over.",
    puzzle: assemble(
      ["BARD###", "E###LAD", "A#B#E##", "NURSERY", "##I#K#A", "BAG###R", "###WOOD"],
      [
        :tag_count(:body, 3),
        :doubled_count(2),
        :tag_at(:animal, Slot { row: 6, column: 3, direction: :across, length: 4 }),
        :letter_count('O', 3),
        :vowels_in(:east, 3),
        :none_in(:household, :west),
      ],
      [("6 Across", "TOE"), ("7 Across", "LOON"), ("1 Across", "BACK"), ("2 Across", "LAP")],
    ),
  },
  Chapter {
    title: "The Lighthouse Manuscript",
    opening: "The sea was too rough to land, but I had an excellent view of the window.",
    puzzle: assemble(
      ["COD#T##", "O##CHUM", "O#U#I##", "TEMPEST", "##B#F#A", "TREE##N", "##R#AUK"],
      [
        :crossing(:plant, :vehicle),
        :vowels_in(:east, 3),
        :tag_at(:place, Slot { row: 5, column: 0, direction: :across, length: 4 }),
        :letter_count('U', 0),
        :none_in(:animal, :west),
        :doubled_count(2),
      ],
      [
        ("1 Across", "RIG"), ("7 Across", "REEF"), ("3 Across", "CHAP"), ("4 Down", "AMBER"),
        ("8 Across", "BAG"),
      ],
    ),
  },
  Chapter {
    title: "The Great Abbey Crossword",
    opening: "I wrote this chapter in 1961. The crossword was discovered in 1974, and has some catching up to do.",
    puzzle: assemble(
      ["##A#RAY", "#SPA##E", "A#P#C#A", "BELLOWS", "B#E#U#T", "E##GNU#", "YAK#T##"],
      [
        :tag_count(:plant, 2),
        :initial_count('B', 2),
        :vowels_in(:north, 4),
        :letter_count('I', 2),
        :some_in(:body, :east),
        :crossing(:tool, :place),
        :none_in(:food, :north),
      ],
      [
        ("2 Across", "RIB"), ("4 Across", "IMP"), ("9 Across", "YAM"), ("6 Down", "MOUND"),
        ("8 Across", "ELM"),
      ],
    ),
  },
]

// `route` has the name of each slot to change, with its new word.
fn assemble(rows: [Str], book: [Statement], route: [(Str, Str)]) -> Puzzle {
  start = Grid.of(rows) else panic("a chapter's crossword isn't sound")
  changes = route.map(((name, word)) => {
    Entry { slot: start.shape.slot_named(name) else panic("a chapter names no slot"), word }
  })

  Puzzle.of(book, Trail.replay(start, changes)) else panic("a chapter's route misses its book")
}
