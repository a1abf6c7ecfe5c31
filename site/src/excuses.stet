// What the publishers can find to say about a word that has been replaced.
import ./lexicon { Tag }

// The excuses that suit the two words come first, and then those that would do for any.
pub fn for_change(was: Str, now: Str) -> List<Text> {
  var general = general_excuses.map(excuse => Text(excuse))
  general.rotate_left((was.bytes.sum(letter => Int(letter)) + now[0]) % general.size)
  lexicon.tags_of(was).filter_map(tag => for_departure(tag, was.lower_ascii()))
    + lexicon.tags_of(now).filter_map(tag => for_arrival(tag, now.lower_ascii()))
    + general
}

table for_departure(tag: Tag, word: Str) -> Text? {
  :animal    | _ => "The {word} is understood to have wandered off."
  :plant     | _ => "The {word} did not survive the winter."
  :food      | _ => "The {word} was, we are sorry to say, consumed by a research assistant."
  :body      | _ => "The {word} turned out to be the photographer’s."
  :clothing  | _ => "The {word} has been returned to its owner."
  :tool      | _ => "The {word} was lent to a colleague, and we do not like to ask."
  :household | _ => "The {word} was mislaid when the department moved."
  :place     | _ => "Later expeditions have been unable to find the {word}."
  :weather   | _ => "Conditions have since changed."
  :person    | _ => "The {word} has asked not to be mentioned."
  :colour    | _ => "It looked {word} only in a certain light."
  :music     | _ => "What we took for the {word} was the plumbing."
  :vehicle   | _ => "The {word} has been towed away."
  _          | _ => none
}

table for_arrival(tag: Tag, word: Str) -> Text? {
  :animal    | _ => "The {word} had been keeping very still."
  :plant     | _ => "The {word} must have come up overnight."
  :food      | _ => "Traces of {word} were found on the back."
  :body      | _ => "We cannot think how we overlooked a whole {word}."
  :clothing  | _ => "The {word} was at the cleaner’s during the first survey."
  :tool      | _ => "The {word} was in the other drawer."
  :household | _ => "The {word} had been sent away for repair."
  :place     | _ => "The {word} was on the fold of the map."
  :weather   | _ => "The forecast did say {word}."
  :person    | _ => "The {word} had only stepped out for a moment."
  :colour    | _ => "It has dried {word}."
  :music     | _ => "The {word} is audible on a second reading."
  :vehicle   | _ => "The {word} was running late."
  _          | _ => none
}

const general_excuses: List<Str> = [
  "The two are easily confused by candlelight.",
  "The earlier reading was a tea stain.",
  "We blame the compositor, who is no longer able to reply.",
  "The smell of fresh glue is typical of the period.",
  "This is plainly what the setter meant, whatever the setter may say.",
  "The difference is largely one of spelling.",
  "We would ask readers not to hold the page up to the light.",
  "A moth is suspected.",
  "It is not thought helpful to ask when.",
  "The scissors were being used for something else at the time.",
]
