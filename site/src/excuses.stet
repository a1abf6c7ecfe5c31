// What the publishers can find to say about a word that has been replaced.
import ./lexicon { Tag }

// Any blank in `form` stands for `word`. To a reader, two with the same form are the same excuse.
pub data Excuse { form: Text, word: Text = "" }

pub fn Excuse.text(self) -> Text { @form.replace("_", @word.lower_ascii()) }

// The excuses that suit the two words come first, and then those that would do for any.
pub fn for_change(was: Str, now: Str) -> List<Excuse> {
  var general = general_excuses.map(form => Excuse { form })
  general.rotate_left((was.bytes.sum(letter => Int(letter)) + now[0]) % general.size)
  lexicon.tags_of(was).filter_map(tag => Excuse { form: try for_departure(tag), word: was })
    + lexicon.tags_of(now).filter_map(tag => Excuse { form: try for_arrival(tag), word: now })
    + general
}

table for_departure(tag: Tag) -> Str? {
  :animal    => "The _ is understood to have wandered off."
  :plant     => "The _ did not survive the winter."
  :food      => "The _ was, we are sorry to say, consumed by a research assistant."
  :body      => "The _ turned out to be the photographer’s."
  :clothing  => "The _ has been returned to its owner."
  :tool      => "The _ was lent to a colleague, and we do not like to ask."
  :household => "The _ was mislaid when the department moved."
  :place     => "Later expeditions have been unable to find the _."
  :weather   => "Conditions have since changed."
  :person    => "The _ has asked not to be mentioned."
  :colour    => "It looked _ only in a certain light."
  :music     => "What we took for the _ was the plumbing."
  :vehicle   => "The _ has been towed away."
  else       => none
}

table for_arrival(tag: Tag) -> Str? {
  :animal    => "The _ had been keeping very still."
  :plant     => "The _ must have come up overnight."
  :food      => "Traces of _ were found on the back."
  :body      => "We cannot think how we overlooked a whole _."
  :clothing  => "The _ was at the cleaner’s during the first survey."
  :tool      => "The _ was in the other drawer."
  :household => "The _ had been sent away for repair."
  :place     => "The _ was on the fold of the map."
  :weather   => "The forecast did say _."
  :person    => "The _ had only stepped out for a moment."
  :colour    => "It has dried _."
  :music     => "The _ is audible on a second reading."
  :vehicle   => "The _ was running late."
  else       => none
}

const general_excuses: List<Str> = [
  "The two are easily confused by candlelight.",
  "The earlier reading was a tea stain.",
  "We blame the compositor, who is no longer able to reply.",
  "The smell of fresh glue is typical of the period.",
  "This is plainly what the setter meant, whatever the setter may say.",
  "The difference is largely one of spelling.",
  "We would ask readers not to hold the page up to the light.",
  "A moth is suspected.",
  "It is not thought helpful to ask when.",
  "The scissors were being used for something else at the time.",
]
