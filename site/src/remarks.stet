// What the historian says while the player works, and the face that she says it with.
import ./hints { Hint }
import ./puzzle { count_false }
import ./shape { Shape }
import ./statement { Statement }
import ./trail { Trail }
import ./wording { capitalised, spelled }

pub type Mood = stern | appalled | mollified | triumphant

pub data Remark { mood: Mood, text: Text }

const on_progress: List<Str> = [
  "Just as I wrote.",
  "The evidence is coming round.",
  "I never doubted it.",
  "You see how facts improve with handling.",
]

const on_setback: List<Str> = [
  "What have you done?",
  "I did not publish that.",
  "Think of my reputation!",
]

const on_standstill: List<Str> = [
  "I trust that was leading somewhere.",
  "I saw nothing, of course.",
  "Mind the glue.",
]

// Her answer to the latest change.
pub fn reaction(book: [Statement], trail: Trail) -> Remark {
  now = count_false(book, trail.latest())
  turn = trail.changes.size
  if now == 0 {
    return Remark {
      mood: :triumphant,
      text: "There. Correct in every particular, as it always was.",
    }
  }

  if turn == 0 {
    return Remark {
      mood: :stern,
      text: "The crossword is mistaken on {spelled(now)} points. Kindly see to it.",
    }
  }

  before = count_false(book, trail.grids[turn - 1])
  if now < before {
    return with_tally(:mollified, on_progress[turn % on_progress.size], now)
  }

  if now > before {
    return with_tally(:appalled, on_setback[turn % on_setback.size], now)
  }

  with_tally(:stern, on_standstill[turn % on_standstill.size], now)
}

fn with_tally(mood: Mood, line: Str, still_false: Int) -> Remark {
  tally = if still_false == 1 {
    "One point remains."
  } else {
    "{capitalised(spelled(still_false))} points remain."
  }

  Remark { mood, text: "{line} {tally}" }
}

// At first she only says where to look. She gives the word if she's asked again.
pub fn advice(hint: Hint, shape: Shape, is_asked_again: Bool) -> Remark {
  match hint {
    :write(change) if is_asked_again => Remark {
      mood: :stern,
      text: "{shape.name_of(change.slot)} was {change.word}. I should have thought that was obvious.",
    }
    :write(change) => Remark {
      mood: :stern,
      text: "I remember {shape.name_of(change.slot)} quite differently. Ask again if you must.",
    }
    :undo(1) => Remark {
      mood: :appalled,
      text: "That is not how I remember it. Undo your last change.",
    }
    :undo(count) => Remark {
      mood: :appalled,
      text: "That is not how I remember it. Undo your last {spelled(count)} changes.",
    }
    :publish => Remark { mood: :triumphant, text: "There is nothing to ask. Publish." }
  }
}
