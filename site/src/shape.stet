// The pattern of open and black squares in a crossword, and the slots that it leaves for words.
import json { Json }

pub const max_size = 7

// Rows and columns are counted from 0, at the top left.
pub data Square { row: Int, column: Int }

pub table Direction | label: Str {
  across            | "Across"
  down              | "Down"
}

pub type Line = Int where 0 <= it < max_size
pub type Length = Int where 2 <= it <= max_size

// A place for a word, which begins at `row` and `column`.
pub data Slot { row: Line, column: Line, direction: Direction, length: Length }

pub Direction is Json
pub Slot is Json

// The square that is `steps` along from the slot's first.
pub fn Slot.square(self, steps: Int) -> Square {
  match @direction {
    :across => Square { row: @row, column: @column + steps }
    :down => Square { row: @row + steps, column: @column }
  }
}

pub fn Slot.squares(self) -> List<Square> { List.filled_by(@length, steps => @square(steps)) }

pub fn Slot.covers(self, square: Square) -> Bool {
  match @direction {
    :across => square.row == @row and @column <= square.column < @column + @length
    :down => square.column == @column and @row <= square.row < @row + @length
  }
}

pub fn Slot.crosses(self, other: Slot) -> Bool {
  @direction != other.direction and any steps in 0..@length { other.covers(@square(steps)) }
}

pub type Shape {
  pub readonly size: Length,
  pub readonly open_squares: List<Square>,
  // These are in the order of their numbers.
  pub readonly slots: List<Slot>,
}
  // Every unbroken run of two or more open squares is a slot, and nothing else is.
  claim every slot: Slot { @slots.has(slot) == is_run(@open_squares, slot) }

// Whether the slot is all open, and can't be stretched at either end.
pub fn is_run(open_squares: [Square], slot: Slot) -> Bool {
  not open_squares.has(slot.square(-1))
    and not open_squares.has(slot.square(slot.length))
    and every steps in 0..slot.length { open_squares.has(slot.square(steps)) }
}

// Reads a square picture, in which '#' is a black square and anything else is an open one.
pub fn Shape.of(rows: [Str]) -> Shape? {
  size = try Length.of(rows.size)
  if rows.any(row => row.size != size) { return none }

  var open_squares = List<Square>()
  for row, text in rows {
    for column, mark in text.bytes {
      if mark != '#' { open_squares.push(Square { row, column }) }
    }
  }

  slots = possible_slots().filter(slot => is_run(open_squares, slot))
  Shape { size, open_squares, slots }
}

fn possible_slots() -> List<Slot> {
  claim every slot: Slot { result.has(slot) }

  var slots = List<Slot>()
  for row in 0..max_size {
    for column in 0..max_size {
      for length in 2..max_size + 1 {
        slots.push(Slot { row, column, direction: :across, length })
        slots.push(Slot { row, column, direction: :down, length })
      }
    }
  }

  slots
}

// The number that's printed in a square, if a word begins there.
pub fn Shape.number_at(self, square: Square) -> Int? {
  starts = @open_squares.filter(open => @slots.any(slot => slot.square(0) == open))
  1 + (try starts.find(square))
}

// A name such as "3 Down".
pub fn Shape.name_of(self, slot: Slot) -> Text {
  number = @number_at(slot.square(0)) else panic("the slot isn't in this shape")
  "{number} {slot.direction.label}"
}

pub fn Shape.slot_named(self, name: Str) -> Slot? {
  @slots.first_where(slot => @name_of(slot) == name)
}

// The slots as a newspaper lists them, with those that go across first.
pub fn Shape.slots_in_print_order(self) -> List<Slot> {
  @slots.sorted_by(slot => Int(slot.direction))
}
