// The book's table of contents: eight chapters, and then a great many appendices.
import random
import ./chapters { Chapter, chapters }
import ./historian

pub const chapter_count = 8
pub const appendix_count = 9999

pub type ChapterNumber = Int where 1 <= it <= chapter_count
pub type AppendixNumber = Int where 1 <= it <= appendix_count
pub type Part = chapter(ChapterNumber) | appendix(AppendixNumber)

const numerals: List<Str> = ["I", "II", "III", "IV", "V", "VI", "VII", "VIII"]

pub fn all_parts() -> List<Part> {
  claim every part: Part { result.has(part) }

  var parts = List<Part>()
  for number in 1..chapter_count + 1 {
    invariant every done: ChapterNumber { done >= number or parts.has(:chapter(done)) }

    parts.push(:chapter(number))
  }

  for number in 1..appendix_count + 1 {
    invariant every done: ChapterNumber { parts.has(:chapter(done)) }
    invariant every done: AppendixNumber { done >= number or parts.has(:appendix(done)) }

    parts.push(:appendix(number))
  }

  parts
}

pub fn Part.heading(self) -> Text {
  match self {
    :chapter(number) => "Chapter {numerals[number - 1]}"
    :appendix(number) => "Appendix {number}"
  }
}

// The part's name in addresses and in what's saved.
pub fn Part.key(self) -> Text {
  claim Part.from_key(result) == self

  match self {
    :chapter(number) => "chapter-{number}"
    :appendix(number) => "appendix-{number}"
  }
}

pub fn Part.from_key(key: Str) -> Part? {
  (kind, some(digits)) = key.cut('-') else return none
  number = try digits.to_int()
  match kind {
    "chapter" => :chapter(try ChapterNumber.of(number))
    "appendix" => :appendix(try AppendixNumber.of(number))
    else => none
  }
}

pub fn Part.address(self) -> Href { "?part={@key()}" }

pub fn Part.next(self) -> Part {
  match self {
    :chapter(number) if number < chapter_count => :chapter(number + 1)
    :appendix(number) if number < appendix_count => :appendix(number + 1)
    else => :appendix(1)
  }
}

pub fn Part.open(self) -> Chapter {
  match self {
    :chapter(number) => chapters[number - 1]
    :appendix(number) => appendix(number)
  }
}

// This is much quicker than opening an appendix, which has to be invented.
pub fn Part.title(self) -> Text {
  match self {
    :chapter(number) => chapters[number - 1].title
    :appendix(number) => appendix_title(number)
  }
}

const provenances: List<Str> = [
  "Allotment", "Barber’s", "Bus-Shelter", "Canteen", "Coal-Shed", "Dowager’s", "Ferry",
  "Laundrette", "Left-Luggage", "Night-Porter’s", "Pavilion", "Picnic", "Signal-Box", "Staff-Room",
  "Tea-Room",
]

const relics: List<Str> = [
  "Codex", "Cutting", "Folio", "Fragment", "Grid", "Leaf", "Remnant", "Scroll",
]

const openings: List<Str> = [
  "I have this on the best authority, namely my own.",
  "The original was offered to me for study, but I did not wish to be influenced.",
  "It was described to me over the telephone, on a very good line.",
  "My notes on this specimen were lost, and are all the more reliable for it.",
  "The following has been disputed only by people who have seen it.",
  "A glance at the envelope told me everything.",
]

fn appendix_title(number: AppendixNumber) -> Text {
  var rng = random.stream(number, 1)
  "The {provenances[rng.below(provenances.size)]} {relics[rng.below(relics.size)]}"
}

fn appendix(number: AppendixNumber) -> Chapter {
  Chapter {
    title: appendix_title(number),
    opening: openings[number % openings.size],
    puzzle: historian.invent(number),
  }
}
